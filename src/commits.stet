// A commit as the tool sees it: a hash, a subject and a trailer block.
import ./hashes { Hash }
import ./notes { Note }

// Other trailers stay bytes, since a name in an old commit may not be UTF-8.
pub type Trailer = pick(Hash) | other(List<u8>)

pub data Commit {
  hash: Hash,
  branch: Text?,  // the name that `git log --source` puts after the hash
  subject: Text,
  has_subject: Bool = true,  // if not, `subject` is a placeholder
  trailers: List<Trailer>,   // with its note's cherry-pick lines, if it has a note
  note: notes.Kind? = none,
  // If it has a note, what the message's own cherry-pick lines named.
  picks_before_note: List<Hash> = [],
  // The abbreviations in its entry's `Ambiguous:` headers. As it's read, they may be about any
  // entry's lines. `History.corrected` puts those of its own lines in their place, to be written.
  ambiguous_headers: List<Hash> = [],
}

pub spec fn picks_in(trailers: [Trailer]) -> [Hash] {
  trailers.filter_map(trailer => if trailer is :pick(hash) { hash } else { none })
}

pub spec fn others_in(trailers: [Trailer]) -> [Trailer] {
  trailers.filter(trailer => trailer is :other(_))
}

// Returns the hashes that the commit's cherry-pick trailers name, in order.
pub fn Commit.picks(self) -> List<Hash> {
  claim result == picks_in(@trailers)

  @trailers.filter_map(trailer => if trailer is :pick(hash) { hash } else { none })
}

// Returns the note that would say just what the commit already does.
pub fn Commit.as_note(self) -> Note { Note { picks: @picks(), kind: @note else :plain } }

pub fn Trailer.line(self) -> List<u8> {
  match self {
    :pick(hash) => hashes.trailer_line(hash).into_bytes()
    :other(line) => line
  }
}
