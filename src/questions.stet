// Decides what to ask. A fault is asked about once, where it is, and not at each commit whose chain
// passes through it.
part proofs/questions

import ./chains { Chains, is_on_cycle, passes_through }
import ./hashes { Hash }
import ./history { History }
import ./subjects

pub type Fault =
  | cycle(Size)      // one of the commits on the cycle with this number
  | missing          // a backport with no trailer
  | lost(Size)       // a hash that isn't in the log, with the first commit that names it
  | rewritten(Hash)  // a trailer that had this old hash
  | chained          // a trailer that names a backport

pub data Question { commit: Size, fault: Fault }

// Returns the root that the chain and the map already give, for the faults that have one.
pub fn resolved_root(history: History, question: Question) -> Size? {
  match question.fault {
    :rewritten(_) | :chained => history.trusted_root(history.chains.ends()[question.commit])
    :cycle(_) | :missing | :lost(_) => none
  }
}

// Returns, for each commit in the log, whether it's taken to be a backport if it has no trailer.
pub fn find_backports(history: History) -> List<Bool> {
  if history.upstream is not none {
    return history.commits.map(
      commit => commit.note != :original and not history.is_upstream(commit)
    )
  }

  // Among commits that share a subject, the original is the one with the lowest rank.
  titles = history.commits.map(commit => subjects.untagged(commit.subject))
  var originals = Map<Text, Size>()
  for number, commit in history.commits {
    if history.exported.links[number] is not none or commit.note == :original { continue }
    edit original = originals.get_or_insert(titles[number], number)
    if number != original and rank(history, number) < rank(history, original) { original = number }
  }

  List.filled_by(titles.size, number => {
    history.commits[number].note != :original and originals.get(titles[number]) != number
  })
}

// An original is likeliest to have no backport's tag, then to be on the branch that was exported
// first, and then to be listed last, since a branch has its newest commit first.
fn rank(history: History, number: Size) -> (Bool, Size, Int) {
  (subjects.is_tagged(history.commits[number].subject), history.branch_position(number), -number)
}

pub spec fn asks_about(questions: [Question], commit: Int) -> Bool {
  any question in questions { question.commit == commit }
}

pub spec fn are_distinct(questions: [Question]) -> Bool {
  every j in 0..questions.size {
    every i in 0..j { questions[i].commit != questions[j].commit }
  }
}

// No question's chain passes through an earlier one's commit, except within the run of questions
// about one cycle.
pub spec fn are_apart(links: [Size?], questions: [Question]) -> Bool {
  every j in 0..questions.size {
    every i in 0..j {
      if passes_through(links, questions[j].commit, questions[i].commit) {
        questions[i].fault is :cycle(_)
          and every k in i..j + 1 { questions[k].fault == questions[i].fault }
      }
    }
  }
}

// Returns the questions in the order to ask them: first those that only the maintainer can answer,
// and then those that the chains and the map already have an answer for.
pub fn find(history: History, is_backport: [Bool]) -> List<Question> {
  require is_backport.size == history.commits.size
  claim are_distinct(result) and are_apart(history.exported.links, result)
  claim every question in result { question.commit < history.exported.links.size }

  // Every cycle, missing trailer and lost hash is asked about, but for a hash that a note confirms.
  claim every i in 0..history.exported.links.size {
    not is_on_cycle(history.exported.links, i) or asks_about(result, i)
  }

  claim every i in 0..history.commits.size { is_covered(history, is_backport, result, i) }

  cycles = about_cycles(history.exported)
  others = about_chains(history, is_backport)

  // The chain from any other fault meets no cycle, and no second fault.
  proof kept_apart(history, is_backport, cycles, others)
  cycles + others
}

pub spec fn is_covered(
  history: History,
  is_backport: [Bool],
  questions: [Question],
  commit: Int,
) -> Bool {
  link = history.exported.links.get(commit) else return false
  if link is some(source) {
    source < history.commits.size or history.vouched.has(source) or asks_about(questions, source)
  } else {
    is_backport.get(commit) == false or asks_about(questions, commit)
  }
}

fn about_cycles(exported: Chains) -> List<Question> {
  claim are_distinct(result) and are_apart(exported.links, result)
  claim every question in result { is_on_cycle(exported.links, question.commit) }
  claim every i in 0..exported.links.size {
    not is_on_cycle(exported.links, i) or asks_about(result, i)
  }

  cycles = exported.cycles()
  var questions = List<Question>()
  for number, cycle in cycles {
    // The questions so far are those about the earlier cycles.
    invariant are_about(cycles, number, questions)

    more = cycle.map(commit => Question { commit, fault: :cycle(number) })
    proof one_more_cycle(cycles, number, questions, more)
    questions.append(more)
  }

  proof cycles_are_apart(exported.links, cycles, questions)
  questions
}

fn about_chains(history: History, is_backport: [Bool]) -> List<Question> {
  require is_backport.size == history.commits.size
  claim are_distinct(result)
  claim every question in result { is_first_fault(history, is_backport, question.commit) }
  claim every i in 0..history.commits.size { is_covered(history, is_backport, result, i) }

  // A log has the newest commit first, and the walk begins with the oldest.
  links = history.exported.links
  var lost = Set<Size>(), questions = List<Question>(), repaired = List<Question>()
  for commit in reverse 0..history.commits.size {
    invariant are_distinct(questions) and are_distinct(repaired)
    invariant every question in questions {
      question.commit >= commit
        and question.commit < links.size
        and links[question.commit] is none
        and is_first_fault(history, is_backport, question.commit)
        and (question.commit < history.commits.size or lost.has(question.commit))
    }

    invariant every question in repaired {
      commit <= question.commit < history.commits.size
        and links[question.commit] is not none
        and is_first_fault(history, is_backport, question.commit)
    }

    invariant every source in lost { asks_about(questions, source) }
    invariant every i in commit..history.commits.size {
      is_covered(history, is_backport, questions, i)
    }

    if links[commit] is some(source) {
      if not history.is_in_log(source) {
        if not history.vouched.has(source) and lost.add(source) {
          questions.push(Question { commit: source, fault: :lost(commit) })
        }
      } else if first_repair(history, is_backport, commit, source) is some(fault) {
        repaired.push(Question { commit, fault })
      }
    } else if is_backport[commit] {
      questions.push(Question { commit, fault: :missing })
    }
  }

  questions + repaired
}

// Returns the commit's fault, if there's no other between it and its root.
fn first_repair(history: History, is_backport: [Bool], commit: Size, source: Size) -> Fault? {
  links = history.exported.links
  root = links[source] else source
  if not history.is_in_log(root) or links[root] is not none or is_backport[root] { return none }
  if history.old_sources.has(source) { return none }
  if root != source { return :chained }
  :rewritten(try history.old_sources.get(commit))
}
