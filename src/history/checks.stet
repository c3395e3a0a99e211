// The lines of corrected blocks that the maintainer is told to check.
part of history

// Returns each resolved commit's number with each hash in its block that isn't an original, in the
// order of the blocks. Only earlier lines can have one, since they aren't followed.
pub fn History.lines_to_check(self, corrected: [Commit]) -> Set<(Size, Hash)> {
  proved require @are_repairs(corrected)
  claim every number: Size {
    every hash: Hash {
      result.has((number, hash)) == @needs_check(corrected, number, hash)
    }
  }

  ends = @chains.ends()
  var found = Set<(Size, Hash)>()
  for at, commit in corrected {
    invariant every number: Size {
      every hash: Hash {
        found.has((number, hash)) == (number < at and @needs_check(corrected, number, hash))
      }
    }

    proof resolved_by_end(self, at, ends[at])
    if @trusted_root(ends[at]) is none { continue }
    picks = commit.picks()
    for done, pick in picks {
      invariant every number: Size {
        every hash: Hash {
          found.has((number, hash))
            == (@needs_check(corrected, number, hash)
              and (number < at or (number == at and picks[..done].has(hash))))
        }
      }

      proof originals_are_shown(self, corrected, pick)
      if not @is_original(pick) { found.add((at, pick)) }
    }
  }

  found
}

fn History.is_original(self, hash: Hash) -> Bool {
  number = @numbered.position(hash) else return false
  @chains.links[number] is none and @is_trusted(number)
}
