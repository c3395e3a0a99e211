// The lines with which a Linux stable branch names a backport's source, in the text of its message.
part of git_log

spec fn has_no_upstream_line(message: [[u8]], end: Int) -> Bool {
  every at, line in message { at == 0 or at >= end or upstream_hash(line) is none }
}

spec fn has_no_revert_line(message: [[u8]], end: Int) -> Bool {
  every at, line in message { at >= end or not line.starts_with("This reverts commit") }
}

// If there's no cherry-pick line, the first upstream line under the subject stands for one. Below a
// revert's line, it would name the source of the commit that's reverted.
fn add_upstream_pick(edit trailers: List<Trailer>, message: [[u8]]) {
  claim every at in 1..message.size {
    if picks_in(old trailers).size == 0
        and has_no_upstream_line(message, at)
        and has_no_revert_line(message, at)
        and upstream_hash(message[at]) is some(hash) {
      trailers == old trailers + [Trailer.pick(hash)]
    }
  }

  // No cherry-pick line is overruled or made up, and no other line is lost or moved.
  claim if picks_in(old trailers).size > 0 or has_no_upstream_line(message, message.size) {
    trailers == old trailers
  }

  claim others_in(trailers) == others_in(old trailers)

  // A commit never gets its original from what it says about a commit that it reverts.
  claim trailers == old trailers or any at in 1..message.size {
    has_no_revert_line(message, at)
      and upstream_hash(message[at]) is some(hash)
      and trailers == old trailers + [Trailer.pick(hash)]
  }

  if trailers.any(trailer => trailer is :pick(_)) { return }
  for index, line in message {
    if line.starts_with("This reverts commit") { return }
    if index > 0 and upstream_hash(line) is some(hash) {
      trailers.push(:pick(hash))
      return
    }
  }
}

fn upstream_hash(line: [u8]) -> Hash? { hashes.parse_upstream(try line.utf8()) }
