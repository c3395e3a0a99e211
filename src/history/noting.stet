// Which originals the log's notes vouch for, and which notes have to be set.
part of history

// Returns the commits whose notes say `(original)`, and the hashes that a note can and does
// confirm.
fn History.noted_roots(self) -> Set<Size> {
  claim every root: Size { result.has(root) == @is_noted(root, @commits.size) }

  var roots = Set<Size>()
  for number, commit in @commits {
    invariant every root: Size { roots.has(root) == @is_noted(root, number) }

    if commit.note == :original { roots.add(number) }
    if commit.note == :confirmed and @exported.links[number] is some(source) {
      if not @is_in_log(source) and not @is_ambiguous(source) { roots.add(source) }
    }
  }

  roots
}

// Returns the note to set on each commit, or none if the log already says all that it would.
pub fn History.notes_to_set(self, corrected: [Commit]) -> List<Note?> {
  proved require @are_repairs(corrected)
  claim result.size == corrected.size

  // Each commit gets the right note, unless it's already as good as that in the log.
  claim every i, wanted in result {
    if wanted is some(note) {
      @is_right_note(i, corrected[i], note)
        and (@needing_notes.has(i) or note != @commits[i].as_note())
    } else {
      @is_right_note(i, corrected[i], @commits[i].as_note()) and not @needing_notes.has(i)
    }
  }

  ends = @chains.ends()
  List.filled_by(corrected.size, number => {
    note = Note { picks: corrected[number].picks(), kind: @note_kind(number, ends[number]) }
    if @needing_notes.has(number) or note != @commits[number].as_note() { note } else { none }
  })
}

fn History.note_kind(self, number: Size, end: End) -> notes.Kind {
  proved require number < @commits.size and is_end(@chains.links, number, end)
  claim @is_right_kind(number, result)

  root = @trusted_root(end) else return :plain
  prove @has_original(number, @hash(root))
  if not @is_in_log(root) { return :confirmed }
  if root == number and @vouched.has(number) { :original } else { :plain }
}
