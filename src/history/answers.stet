// What an answer does to the links, and when it's refused.
part of history

// The reasons to refuse an answer.
pub table Refusal | message: Str {
  unknown         | "No commit in the log begins with that. For one outside it, give the full hash."
  ambiguous       | "Several commits begin with that. Give more of the hash."
  makes_cycle     | "That commit was itself picked from this one, so it would make a cycle."
}

// Records that commit `at` was picked from `original`, or, if that's its own hash, that it's a
// root.
pub fn History.answer(edit self, at: Size, original: Hash) {
  require at < @chains.links.size
  claim fails == (old self).refuses(at, original)
  claim if fails { identical(self, old self) }
  claim @has_same_log(old self)

  // The answered commit is linked to the answer, and no other link changes.
  claim if succeeds {
    @numbered.position(@names.current(original)) is some(named)
      and if named == at {
        @chains.links[at] is none
      } else {
        @chains.links[at] is some(next) and next == named
      }
  }

  claim every i in 0..old @numbered.size { i == at or @chains.links[i] == (old @chains.links)[i] }

  // A commit in the log only comes to be called an original by an answer with its own hash.
  claim every i in 0..@commits.size {
    @vouched.has(i)
      == ((old @vouched).has(i) or (succeeds and i == at and @names.current(original) == @hash(i)))
  }

  // The commits whose chains pass through the answered one get the answer's original.
  claim if succeeds {
    every i in 0..@commits.size {
      every hash: Hash {
        if passes_through(old @chains.links, i, at) {
          @has_original(i, hash) == (old self).is_original_of_answer(at, original, hash)
        }
      }
    }
  }

  // Every other commit is printed just as it was.
  claim every i in 0..@commits.size {
    passes_through(old @chains.links, i, at) or @corrected()[i] == (old self).corrected()[i]
  }

  spec before = self
  hash = @names.current(original)
  is_new = not @numbered.has(hash)
  if @names.is_ambiguous(original) { fail Refusal.ambiguous }
  if is_new and not hashes.is_full(hash) { fail Refusal.unknown }
  number = number_for(hash, edit @numbered, edit @chains)
  proof chains.one_step(@chains.links, number, at)
  if not @chains.answer(at, number) { fail Refusal.makes_cycle }

  // A hash that other trailers name is left to its own question, or this would change them too.
  if is_new or number == at { @vouched.add(number) }
  proof others_are_kept(before, self, at)
}
