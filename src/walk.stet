// Puts each question to the maintainer, and words what happens.
import ./candidates { Candidate }
import ./dialog { Dialog, say }
import ./hashes { Hash }
import ./history { History }
import ./questions { Question }
import ./session { Session }
import ./subjects

fn describe(history: History, number: Size) -> Text {
  hash = hashes.short(history.hash(number))
  if history.is_ambiguous(number) { return "{hash} (the start of several hashes)" }
  commit = history.commits.get(number) else return "{hash} (not in the log)"
  if commit.branch is some(name) {
    "{hash} {commit.subject} ({name})"
  } else {
    "{hash} {commit.subject}"
  }
}

fn report_cycles(history: History) {
  for cycle in history.chains.cycles() {
    names = (cycle + [cycle[0]]).map(commit => hashes.short(history.hash(commit)))
    say("Cycle of trailers: {names.join(" -> ")}")
  }
}

fn explain(history: History, question: Question) -> Text {
  match question.fault {
    :cycle(_) => "Its trailer names {source_of(history, question)}, and leads back to itself."
    :missing => "It has no cherry-pick trailer."
    :lost(named_by) => {
      others = history.chains.links.count(link => link == question.commit) - 1
      more = if others == 0 { "" } else { ", and by {others} more" }
      "It's named by the trailer of {describe(history, named_by)}{more}."
    }
    :rewritten(old_source) => {
      newest = source_of(history, question)
      "Its trailer names {hashes.short(old_source)}, which was rewritten as {newest}."
    }
    :chained => "Its trailer names {source_of(history, question)}, which is itself a backport."
  }
}

fn source_of(history: History, question: Question) -> Text {
  source = history.chains.links[question.commit] else panic("this fault is in a trailer")
  hashes.short(history.hash(source))
}

fn own_label(history: History, question: Question) -> Str? {
  match question.fault {
    :cycle(_) | :missing => "This commit is the original"
    :lost(_) if history.is_ambiguous(question.commit) => none
    :lost(_) => "The hash is right, and is the original"
    :rewritten(_) | :chained => none
  }
}

fn label(history: History, candidate: Candidate) -> Text {
  percent = "{candidate.likeness * 100 / subjects.perfect}%"
  "{percent.pad_start(4)} {describe(history, candidate.commit)}"
}

// Returns false if the answer was refused.
fn try_answer(edit session: Session, question: Question, original: Hash) -> Bool {
  carried = session.answer(original) catch refusal {
    say(refusal.message)
    return false
  }

  history = session.history
  outcome = match history.trusted_root(history.chains.ends()[question.commit]) {
    some(root) => "The original is {describe(history, root)}."
    none => "Noted, but that commit's own chain isn't resolved."
  }

  say(
    if carried == 0 {
      outcome
    } else {
      "{outcome} This carries to {carried.with_noun("more commit", "more commits")}."
    }
  )
  true
}

// Returns false if the maintainer wants no more questions.
fn ask(edit session: Session, edit maintainer: Dialog, question: Question) -> Bool {
  claim session.questions == old session.questions
  claim if succeeds and result { session.position > old session.position }

  say("")
  say(
    "[{session.position + 1}/{session.questions.size}] {describe(session.history, question.commit)}"
  )
  say(explain(session.history, question))
  candidates = session.candidates(question)
  if questions.resolved_root(session.history, question) is not none {
    say("If you skip it, it resolves to the first choice.")
  } else if candidates.is_empty() {
    say("No original has a similar subject.")
  }

  labels = candidates.map(candidate => label(session.history, candidate))
  loop {
    original = match maintainer.choose(labels, own_label(session.history, question)) {
      :candidate(index) => session.history.hash(candidates[index].commit)
      :own => session.history.hash(question.commit)
      :typed(text) => hashes.parse(text) else {
        say("A hash has 4 to 64 hex digits.")
        continue
      }
      :skip => {
        session.skip()
        say("Skipped.")
        return true
      }
      :skip_rest => return false
    }

    if try_answer(edit session, question, original) { return true }
  }
}

pub fn ask_all(edit session: Session) {
  // No commit is asked about twice.
  claim before ask(_, _, next) {
    every ask(_, _, earlier) returned _ { earlier.commit != next.commit }
  }

  report_cycles(session.history)
  var maintainer = Dialog.new()
  while session.current() is some(question) {
    invariant every ask(_, _, earlier) returned _ {
      every k in session.position..session.questions.size {
        session.questions[k].commit != earlier.commit
      }
    }

    if not ask(edit session, edit maintainer, question) { break }
  }

  say("")
}

// Lists the commits that still have no root.
pub fn report_unresolved(history: History) {
  ends = history.chains.ends()
  for number in 0..history.commits.size {
    if history.trusted_root(ends[number]) is not none { continue }
    reason = match ends[number] {
      :root(lost) => "leads to {describe(history, lost)}"
      :cycle(_) => "runs into a cycle"
    }

    say("Unresolved: {describe(history, number)} {reason}")
  }
}

// Lists the lines of resolved commits that still name a backport or a lost hash.
pub fn report_checks(history: History, checks: Set<(Size, Hash)>) {
  for (number, named) in checks {
    say("Check: {hashes.short(history.hash(number))} still names {hashes.short(named)}")
  }
}
