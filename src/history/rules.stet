// The terms that the claims about a History use.
part of history

// The first `count` commits are each linked to the hash in their last trailer, and nothing else is.
spec fn are_linked(commits: [Commit], numbered: Set<Hash>, links: [Size?], count: Int) -> Bool {
  every i in 0..links.size {
    if i < count and i < commits.size and picks_in(commits[i].trailers).last() is some(hash) {
      links[i] is some(source) and numbered.position(hash) == source
    } else {
      links[i] is none
    }
  }
}

// The note of one of the first `count` commits says that this is an original: it's that commit, or
// the note's last hash, which the log lacks and which isn't ambiguous.
pub spec fn History.is_noted(self, root: Size, count: Int) -> Bool {
  if root < @commits.size { return root < count and @commits[root].note == :original }
  root < @numbered.size and not @is_ambiguous(root) and any i, commit in @commits {
    i < count and commit.note == :confirmed and picks_in(commit.trailers).last() == @hash(root)
  }
}

// The commit's chain ends at this hash, which is in the log or was vouched for.
pub spec fn History.has_original(self, number: Int, hash: Hash) -> Bool {
  @numbered.position(hash) is some(root)
    and resolves_to(@chains.links, number, root)
    and (root < @commits.size or @vouched.has(root))
}

pub spec fn History.is_resolved(self, number: Int) -> Bool {
  any hash in @numbered { @has_original(number, hash) }
}

// The hash is that of a commit whose corrected block has no cherry-pick line, or else the log lacks
// it, and it's an original that was vouched for.
pub spec fn History.is_shown_as_original(self, corrected: [Commit], hash: Hash) -> Bool {
  if any commit in corrected { commit.hash == hash } {
    every commit in corrected { commit.hash != hash or picks_in(commit.trailers).size == 0 }
  } else {
    @numbered.position(hash) is some(named) and @vouched.has(named) and @chains.links[named] is none
  }
}

// The commit is resolved, and yet a line of its corrected block names something that's no original.
pub spec fn History.needs_check(self, corrected: [Commit], number: Int, hash: Hash) -> Bool {
  commit = corrected.get(number) else return false
  @is_resolved(number)
    and picks_in(commit.trailers).has(hash)
    and not @is_shown_as_original(corrected, hash)
}

pub spec fn History.is_right_note(self, number: Size, corrected: Commit, note: Note) -> Bool {
  note.picks == picks_in(corrected.trailers) and @is_right_kind(number, note.kind)
}

// A note says `(original)` for a commit that was called one, and `(confirmed)` for one that's
// resolved to a hash outside the log.
pub spec fn History.is_right_kind(self, number: Size, kind: notes.Kind) -> Bool {
  is_called_original = @vouched.has(number) and chains.is_root(@chains.links, number)
  is_from_outside = any root in @commits.size..@numbered.size { @has_original(number, @hash(root)) }
  (kind == :original) == is_called_original and (kind == :confirmed) == is_from_outside
}

// All that a maintainer relies on in a commit's corrected block.
pub spec fn History.is_repair(self, number: Int, block: [Trailer]) -> Bool {
  opaque

  before = @commits.get(number) else return false
  others_in(block) == others_in(before.trailers)
    and @names.are_current(block)
    and if @is_resolved(number) {
      every hash in @numbered {
        if @has_original(number, hash) { @are_resolved(number, hash, picks_in(block)) }
      }
    } else {
      @are_unresolved(number, picks_in(block))
    }
}

pub spec fn History.are_repairs(self, corrected: [Commit]) -> Bool {
  corrected.size == @commits.size and every i, commit in corrected {
    commit.hash == @commits[i].hash and @is_repair(i, commit.trailers)
  }
}

// An original has no cherry-pick line, and any other commit's last one names its original. The
// earlier lines are its own. None names a commit on its chain or a hash that a note took away from
// one, and none is lost that names another change.
pub spec fn History.are_resolved(self, number: Int, original: Hash, picks: [Hash]) -> Bool {
  commit = @commits.get(number) else return false
  if commit.hash == original { return picks.size == 0 }
  earlier = all_but_last(picks_in(commit.trailers))
  picks.last() == original
    and every hash in all_but_last(picks) { earlier.has(hash) and hash != original }
    and every hash in all_but_last(picks) { not @is_on_chain(number, hash) }
    and every hash in all_but_last(picks) { not @is_removed_by_note(number, hash) }
    and every hash in earlier { picks.has(hash) or @may_be_dropped(number, original, hash) }
}

// A note took the hash away from a commit on the chain that this one was exported with.
pub spec fn History.is_removed_by_note(self, number: Int, hash: Hash) -> Bool {
  removals.is_removed_along(@commits, @exported.links, number, hash)
}

pub spec fn History.is_on_chain(self, number: Int, hash: Hash) -> Bool {
  @numbered.position(hash) is some(named) and passes_through(@chains.links, number, named)
}

// The hash is on the commit's chain, or the root that it had before any answer is.
pub spec fn History.joins_chain(self, number: Int, hash: Hash) -> Bool {
  named = @numbered.position(hash) else return false
  @is_on_chain(number, hash) or any end in 0..@exported.links.size {
    resolves_to(@exported.links, named, end) and passes_through(@chains.links, number, end)
  }
}

// The hash is on the chain that the commit was exported with, was taken away from that chain by a
// note, or joins the chain that the commit has now. No other line may be lost. This allows more
// than `is_dropped`, which only drops a line of the exported chain if no step before it is missing.
pub spec fn History.may_be_dropped(self, number: Int, original: Hash, hash: Hash) -> Bool {
  hash == original
    or @is_removed_by_note(number, hash)
    or @joins_chain(number, hash)
    or (@numbered.position(hash) is some(named) and passes_through(@exported.links, number, named))
}

// The exact rule for which of a resolved commit's earlier lines are dropped. It's what shows that
// an answer about another chain leaves a block alone.
spec fn History.is_dropped(self, number: Int, root: Int, hash: Hash) -> Bool {
  @numbered.position(hash) == root or @is_dropped_from(number, hash, 0)
}

// One of the commit's cherry-pick lines from `done` on names the hash, and has a reason to go. This
// is `is_dropped` for the lines that a loop from the last has seen, leaving the root aside.
spec fn History.is_dropped_from(self, number: Int, hash: Hash, done: Int) -> Bool {
  commit = @commits.get(number) else return false
  picks = picks_in(commit.trailers)
  any k in max(done, 0)..picks.size {
    picks[k] == hash
      and (@is_exported_link(@spelled(number, picks, k + 1), hash)
        or @joins_chain(number, hash)
        or @is_removed_by_note(number, hash))
  }
}

// The commit that's reached by following the chain for as long as the picks from `done` on, read
// from the last, spell it out.
spec fn History.spelled(self, number: Int, picks: [Hash], done: Int) -> Int {
  decreases picks.size - done

  if not 0 <= done < picks.size { return number }
  at = @spelled(number, picks, done + 1)
  if @is_exported_link(at, picks[done]) { @numbered.position(picks[done]) else at } else { at }
}

spec fn History.is_exported_link(self, at: Int, hash: Hash) -> Bool {
  @exported.links.get(at) is some(some(next)) and @numbered.position(hash) == next
}

// The earlier lines stay. The last names the commit's link, or if an answer replaced that lost
// hash, a commit further along the chain.
pub spec fn History.are_unresolved(self, number: Int, picks: [Hash]) -> Bool {
  commit = @commits.get(number) else return false
  source = @chains.links[number] else return false
  last = picks.last() else return false
  named = @numbered.position(last) else return false
  all_but_last(picks) == all_but_last(picks_in(commit.trailers))
    and passes_through(@chains.links, source, named)
    and (named == source or source >= @commits.size)
}

// The reasons to refuse an answer, and there are no others.
pub spec fn History.refuses(self, at: Int, original: Hash) -> Bool {
  hash = @names.current(original)
  if @names.is_ambiguous(original) { return true }
  named = @numbered.position(hash) else return not hashes.is_full(hash)
  named != at and passes_through(@chains.links, named, at)
}

// An answer stands for the original of the commit that it names. The answered commit's own hash,
// and a hash that nothing has named yet, stand for themselves.
pub spec fn History.is_original_of_answer(self, at: Int, answer: Hash, hash: Hash) -> Bool {
  if @numbered.position(@names.current(answer)) is some(named) and named != at {
    @has_original(named, hash)
  } else {
    hash == @names.current(answer)
  }
}

// All that came from the log is as it was, and every hash has kept its number.
pub spec fn History.has_same_log(self, before: History) -> Bool {
  @commits == before.commits
    and @exported.links == before.exported.links
    and identical(@names, before.names)
    and @numbered.size >= before.numbered.size
    and every hash: Hash {
      if before.numbered.position(hash) is some(number) {
        @numbered.position(hash) == number
      } else {
        (@numbered.position(hash) else @numbered.size) >= before.numbered.size
      }
    }
}
