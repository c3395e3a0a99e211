// The walk through the questions: which is next, and what an answer does.
import ./candidates { Candidate, Finder }
import ./chains { is_same_chain, passes_through }
import ./hashes { Hash }
import ./history { History }
import ./questions { Question }

pub type Session {
  pub readonly history: History,
  pub readonly questions: List<Question>,
  pub readonly position: Size = 0,  // how many questions are done with
  finder: Finder,
}
  claim @position <= @questions.size
  claim questions.are_distinct(@questions)
    and questions.are_apart(@history.exported.links, @questions)
  claim every question in @questions { question.commit < @history.exported.links.size }

  // No answer has changed the chain of a question that's still to come.
  claim every k in @position..@questions.size {
    is_same_chain(@history.exported.links, @history.chains.links, @questions[k].commit)
  }

pub fn Session.new(take history: History) -> Session {
  proved require history.chains.links == history.exported.links
  claim identical(result.history, old history) and result.position == 0

  is_backport = questions.find_backports(history)
  found = questions.find(history, is_backport)
  finder = Finder.new(history, is_backport)
  Session { history, questions: found, finder }
}

pub fn Session.current(self) -> Question? { @questions.get(@position) }

pub fn Session.candidates(self, question: Question) -> List<Candidate> {
  @finder.find(@history, question)
}

pub fn Session.skip(edit self) {
  require @position < @questions.size
  claim identical(self, Session { ..old self, position: @position })
  claim @position == old @position + 1

  @position += 1
}

// Answers the current question, and returns how many other commits the answer carries to. If the
// answer is refused, the question stays.
pub fn Session.answer(edit self, original: Hash) -> Int {
  require @position < @questions.size
  spec asked = (old @questions)[old @position].commit
  claim if succeeds { @position > old @position } else { @position == old @position }
  claim @questions == old @questions
  claim fails == (old @history).refuses(asked, original)
  claim if fails { identical(self, old self) }

  // The answer carries to the chains that pass through the question's commit, and to no others.
  claim if succeeds {
    every i in 0..@history.commits.size {
      every hash: Hash {
        if passes_through(old @history.chains.links, i, asked) {
          @history.has_original(i, hash)
            == (old @history).is_original_of_answer(asked, original, hash)
        }
      }
    }
  }

  claim every i in 0..@history.commits.size {
    passes_through(old @history.chains.links, i, asked)
      or @history.corrected()[i] == (old @history).corrected()[i]
  }

  // No question that's still to come is about a chain that this answer carries to.
  claim if succeeds {
    every k in @position..@questions.size {
      not passes_through(@history.chains.links, @questions[k].commit, asked)
    }
  }

  question = @questions[@position]
  @history.answer(question.commit, original)
  @position += 1

  // The chains of a cycle's other commits pass through this one, so they're answered too.
  while question.fault is :cycle(_) and @questions.get(@position)?.fault == question.fault {
    @position += 1
  }

  prove every k in @position..@questions.size {
    not passes_through(@history.exported.links, @questions[k].commit, question.commit)
  }

  prove every k in @position..@questions.size {
    is_same_chain(@history.exported.links, @history.chains.links, @questions[k].commit)
  } by {
    chains.chain_is_kept(@history.exported.links, @history.chains.links, @questions[k].commit)
  }

  passing = @history.chains.passing_through(question.commit)
  var carried = 0
  for commit in 0..@history.commits.size {
    if passing[commit] and commit != question.commit { carried += 1 }
  }

  carried
}
