// What a later run can rely on, whether it reads a written log or the notes.
part of history

// What's left ambiguous stays as it is in a run on the corrected commits, whatever its map.
pub proof fn stays_ambiguous(history: History, map: Rewrites, number: Size, hash: Hash) {
  require number < history.commits.size and history.names.is_ambiguous(hash)

  spec written = history.corrected()
  spec next = Names.new(written, map)
  claim if picks_in(written[number].trailers).has(hash) {
    next.is_ambiguous(hash) and next.current(hash) == hash
  }
}

// A right note can't send the next run to another original, or contradict itself.
pub proof fn note_keeps_original(
  history: History,
  number: Size,
  commit: Commit,
  note: Note,
  original: Hash,
) {
  require number < history.commits.size, history.is_repair(number, commit.trailers)
  require history.is_right_note(number, commit, note), history.has_original(number, original)
  claim if original == history.commits[number].hash {
    note.picks.size == 0 and note.kind != :confirmed
  } else {
    note.picks.last() == original and note.kind != :original
  }
}
