// Decides what to ask. A fault is asked about once, where it is, and not at each commit whose chain
// passes through it.
import ./hashes { Hash }
import ./history { History }
import ./subjects

pub type Fault =
  | cycle(Size)      // one of the commits on the cycle with this number
  | missing          // a backport with no trailer
  | lost(Size)       // a hash that isn't in the log, with the first commit that names it
  | rewritten(Hash)  // a trailer that had this old hash
  | chained          // a trailer that names a backport

pub data Question { commit: Size, fault: Fault }

// Returns, for each commit in the log, whether it's taken to be a backport if it has no trailer.
pub fn find_backports(history: History) -> List<Bool> {
  if history.upstream is not none {
    return history.commits.map(commit => not history.is_upstream(commit))
  }

  // Among commits that share a subject, the original is the one with the lowest rank.
  titles = history.commits.map(commit => subjects.untagged(commit.subject))
  var originals = Map<Text, Size>()
  for number in 0..history.commits.size {
    if history.exported.links[number] is not none { continue }
    edit original = originals.get_or_insert(titles[number], number)
    if number != original and rank(history, number) < rank(history, original) { original = number }
  }

  List.filled_by(titles.size, number => originals.get(titles[number]) != number)
}

// An original is likeliest to have no backport's tag, then to be on the branch that was exported
// first, and then to be listed last, since a branch has its newest commit first.
fn rank(history: History, number: Size) -> (Bool, Size, Int) {
  (subjects.is_tagged(history.commits[number].subject), history.branch_position(number), -number)
}

// Returns the questions in the order to ask them: first those that only the maintainer can answer,
// and then those that the chains and the map already have an answer for.
pub fn find(history: History, is_backport: [Bool]) -> List<Question> {
  links = history.exported.links
  var questions = List<Question>()
  for number, cycle in history.exported.cycles() {
    for commit in cycle { questions.push(Question { commit, fault: :cycle(number) }) }
  }

  // A log has the newest commit first, and the walk begins with the oldest.
  var lost = Set<Size>(), repaired = List<Question>()
  for commit in reverse 0..history.commits.size {
    if links[commit] is some(source) {
      if not history.is_in_log(source) {
        if lost.add(source) {
          questions.push(Question { commit: source, fault: :lost(commit) })
        }
      } else if first_repair(history, is_backport, commit, source) is some(fault) {
        repaired.push(Question { commit, fault })
      }
    } else if is_backport[commit] {
      questions.push(Question { commit, fault: :missing })
    }
  }

  questions + repaired
}

// Returns the commit's fault, if there's no other between it and its root.
fn first_repair(history: History, is_backport: [Bool], commit: Size, source: Size) -> Fault? {
  links = history.exported.links
  root = links[source] else source
  if not history.is_in_log(root) or links[root] is not none or is_backport[root] { return none }
  if history.stale.has(source) { return none }
  if root != source { return :chained }
  :rewritten(try history.stale.get(commit))
}
