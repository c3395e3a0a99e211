// Finds the likely originals to offer for a question, and puts them in order.
import ./history { History }
import ./questions { Question }
import ./subjects { Subjects }

const max_candidates = 7
const min_likeness = subjects.perfect / 5

// An indirect candidate is a perfect match only because a commit with the same subject resolves to
// it. It may be outside the log.
pub data Candidate { commit: Size, likeness: Int, is_indirect: Bool = false }

// What's worked out once for the whole log, with an item for each commit.
pub type Finder { subjects: Subjects, is_backport: List<Bool> }

pub fn Finder.new(history: History, take is_backport: List<Bool>) -> Finder {
  Finder { subjects: Subjects.of(history.commits.map(commit => commit.subject[..])), is_backport }
}

// Returns the likely originals, the closest first. Each is a root, so none can make a cycle.
pub fn Finder.find(self, history: History, question: Question) -> List<Candidate> {
  // A lost hash has no subject, so it's matched by that of a commit that names it.
  example = if question.fault is :lost(named_by) { named_by } else { question.commit }
  links = history.chains.links
  resolved = questions.resolved_root(history, question)
  own_likeness = @subjects.likeness_to(example)

  var indirect = @originals_of_same_subject(history, example, question.commit)
  indirect.retain(commit => own_likeness.get(commit) != subjects.perfect)
  var found =
    indirect.map(commit => Candidate { commit, likeness: subjects.perfect, is_indirect: true })
  for commit, likeness in own_likeness {
    is_likely = links[commit] is none and commit != question.commit and likeness >= min_likeness
    if (is_likely or commit == resolved) and not indirect.has(commit) {
      found.push(Candidate { commit, likeness })
    }
  }

  found.sort_by(candidate => @rank(history, candidate, example, resolved))
  found.truncate(max_candidates)
  found
}

// Returns the originals that commits with the example's subject resolve to, in or outside the log.
fn Finder.originals_of_same_subject(
  self,
  history: History,
  example: Size,
  asked: Size,
) -> Set<Size> {
  links = history.chains.links

  // A chain that passes through the commit that's asked about is no evidence, so it stops there.
  var originals = Set<Size>(), passed = Set.of([asked])
  for commit in 0..history.commits.size {
    if not @subjects.are_same(example, commit) or links[commit] is none { continue }
    root = new_root(links, commit, edit passed) else continue
    if history.is_trusted(root) { originals.add(root) }
  }

  originals
}

// Follows a chain to its root, and adds its commits to `passed`. Returns none if it meets one
// that's there already, so that a cycle ends, and what several chains share is only followed once.
fn new_root(links: [Size?], start: Size, edit passed: Set<Size>) -> Size? {
  var at = start
  while passed.add(at) { at = links[at] else return at }
  none
}

// The lowest rank comes first. Each field breaks the ties of those above it, and false is lower.
data Rank {
  is_other_root: Bool,  // it isn't the one that the commit already resolves to
  unlikeness: Int,
  is_indirect: Bool,
  is_backport: Bool,
  wording: Int,  // the position of its Wording
  commit: Size,
}

Rank is Ordered

// How a candidate's subject compares with the example's, the closest first.
type Wording = identical | same_but_for_tags | different

fn Finder.rank(
  self,
  history: History,
  candidate: Candidate,
  example: Size,
  resolved: Size?,
) -> Rank {
  commit = candidate.commit
  Rank {
    is_other_root: commit != resolved,
    unlikeness: subjects.perfect - candidate.likeness,
    is_indirect: candidate.is_indirect,
    is_backport: history.is_in_log(commit) and @is_backport[commit],
    wording: Int(@wording(history, commit, example)),
    commit,
  }
}

fn Finder.wording(self, history: History, commit: Size, example: Size) -> Wording {
  if not (history.is_in_log(commit) and @subjects.are_same(example, commit)) { return :different }
  is_identical = history.commits[commit].subject == history.commits[example].subject
  if is_identical { :identical } else { :same_but_for_tags }
}
