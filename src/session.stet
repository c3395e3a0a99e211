// The walk through the questions: which is next, what to offer for it, and what an answer does.
import ./chains { is_same_chain, passes_through }
import ./hashes { Hash }
import ./history { History }
import ./questions { Question }
import ./subjects { Subjects }

const max_candidates = 7
const min_likeness = subjects.perfect / 5

pub type Session {
  pub readonly history: History,
  pub readonly questions: List<Question>,
  pub readonly position: Size = 0,  // how many questions are done with
  is_backport: List<Bool>,
  subjects: Subjects,
}
  claim @position <= @questions.size
  claim questions.are_distinct(@questions)
    and questions.are_apart(@history.exported.links, @questions)
  claim every question in @questions { question.commit < @history.exported.links.size }

  // No answer has changed the chain of a question that's still to come.
  claim every k in @position..@questions.size {
    is_same_chain(@history.exported.links, @history.chains.links, @questions[k].commit)
  }

pub data Candidate { commit: Size, likeness: Int }

pub fn Session.new(take history: History) -> Session {
  proved require history.chains.links == history.exported.links
  claim identical(result.history, old history) and result.position == 0

  is_backport = questions.find_backports(history)
  found = questions.find(history, is_backport)
  subjects = Subjects.of(history.commits.map(commit => commit.subject[..]))
  Session { history, questions: found, is_backport, subjects }
}

pub fn Session.current(self) -> Question? { @questions.get(@position) }

// Returns the likely originals, the closest first. Each is a root, so none can make a cycle.
pub fn Session.candidates(self, question: Question) -> List<Candidate> {
  example = if question.fault is :lost(named_by) { named_by } else { question.commit }
  links = @history.chains.links
  resolved = @resolved_root(question)
  own_likeness = @subjects.likeness_to(example)
  implied = @originals_of_same_subject(example, question.commit)
  var found = implied.map(commit => Candidate { commit, likeness: subjects.perfect })
  for commit, likeness in own_likeness {
    is_likely = links[commit] is none and commit != question.commit and likeness >= min_likeness
    if (is_likely or commit == resolved) and not implied.has(commit) {
      found.push(Candidate { commit, likeness })
    }
  }

  // Among equal matches, one that matches by its own subject comes first. Then an original comes
  // before a backport, and then the same subject does, above all with the same tags.
  subject = @history.commits[example].subject
  found.sort_by(candidate => {
    commit = candidate.commit
    is_in_log = @history.is_in_log(commit)
    (
      commit != resolved,
      -candidate.likeness,
      own_likeness.get(commit) != candidate.likeness,
      is_in_log and @is_backport[commit],
      not (is_in_log and @subjects.are_same(example, commit)),
      not (is_in_log and @history.commits[commit].subject == subject),
      commit,
    )
  })

  found.truncate(max_candidates)
  found
}

// Returns the originals that commits with the example's subject resolve to, in or outside the log.
// A commit whose chain passes through the one that's asked about is no evidence.
fn Session.originals_of_same_subject(self, example: Size, asked: Size) -> Set<Size> {
  links = @history.chains.links
  var originals = Set<Size>(), passed = Set.of([asked])
  for commit in 0..@history.commits.size {
    if not @subjects.are_same(example, commit) or links[commit] is none { continue }

    // A chain that meets `asked`, an earlier chain or itself has nothing to add.
    var at: Size = commit
    while passed.add(at) {
      if links[at] is some(next) {
        at = next
      } else if @history.trusted_root(:root(at)) is some(root) {
        originals.add(root)
      }
    }
  }

  originals
}

// Returns the root that the chain and the map already give, for the faults that have one.
pub fn Session.resolved_root(self, question: Question) -> Size? {
  match question.fault {
    :rewritten(_) | :chained => @history.trusted_root(@history.chains.ends()[question.commit])
    :cycle(_) | :missing | :lost(_) => none
  }
}

pub fn Session.skip(edit self) {
  require @position < @questions.size
  claim identical(self, Session { ..old self, position: @position })
  claim @position == old @position + 1

  @position += 1
}

// Answers the current question, and returns how many other commits the answer carries to. If the
// answer is refused, the question stays.
pub fn Session.answer(edit self, original: Hash) -> Int {
  require @position < @questions.size
  spec asked = (old @questions)[old @position].commit
  claim if succeeds { @position > old @position } else { @position == old @position }
  claim @questions == old @questions
  claim fails == (old @history).refuses(asked, original)
  claim if fails { identical(self, old self) }

  // The answer carries to the chains that pass through the question's commit, and to no others.
  claim if succeeds {
    every i in 0..@history.commits.size {
      every hash: Hash {
        if passes_through(old @history.chains.links, i, asked) {
          @history.has_original(i, hash)
            == (old @history).is_original_of_answer(asked, original, hash)
        }
      }
    }
  }

  claim every i in 0..@history.commits.size {
    passes_through(old @history.chains.links, i, asked)
      or @history.corrected()[i] == (old @history).corrected()[i]
  }

  // No question that's still to come is about a chain that this answer carries to.
  claim if succeeds {
    every k in @position..@questions.size {
      not passes_through(@history.chains.links, @questions[k].commit, asked)
    }
  }

  question = @questions[@position]
  @history.answer(question.commit, original)
  @position += 1

  // The chains of a cycle's other commits pass through this one, so they're answered too.
  while question.fault is :cycle(_) and @questions.get(@position)?.fault == question.fault {
    @position += 1
  }

  prove every k in @position..@questions.size {
    not passes_through(@history.exported.links, @questions[k].commit, question.commit)
  }

  prove every k in @position..@questions.size {
    is_same_chain(@history.exported.links, @history.chains.links, @questions[k].commit)
  } by {
    chains.chain_is_kept(@history.exported.links, @history.chains.links, @questions[k].commit)
  }

  passing = @history.chains.passing_through(question.commit)
  var carried = 0
  for commit in 0..@history.commits.size {
    if passing[commit] and commit != question.commit { carried += 1 }
  }

  carried
}
