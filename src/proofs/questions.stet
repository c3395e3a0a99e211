part of questions

// The commit is a root that needs a question, or it's the last fault before a sound root.
spec fn is_first_fault(history: History, is_backport: [Bool], commit: Int) -> Bool {
  links = history.exported.links
  link = links.get(commit) else return false
  source = link else return commit >= history.commits.size or is_backport.get(commit) == true
  root = links[source] else source
  root < history.commits.size
    and links[root] is none
    and is_backport.get(root) == false
    and not history.old_sources.has(source)
    and (root != source or history.old_sources.has(commit))
}

// The chain from such a fault is at most two links long, and has no other fault and no cycle.
proof fn fault_is_alone(history: History, is_backport: [Bool], commit: Int, other: Int) {
  require is_first_fault(history, is_backport, commit)
  claim if passes_through(history.exported.links, commit, other) {
    not is_on_cycle(history.exported.links, other)
      and (other == commit or not is_first_fault(history, is_backport, other))
  }

  links = history.exported.links
  chains.one_step(links, commit, other)
  if links[commit] is some(source) {
    chains.one_step(links, source, other)
    if links[source] is some(root) { chains.one_step(links, root, other) }
  }
}

proof fn kept_apart(history: History, is_backport: [Bool], cycles: [Question], others: [Question]) {
  require are_distinct(cycles), are_distinct(others), are_apart(history.exported.links, cycles)
  require every question in cycles { is_on_cycle(history.exported.links, question.commit) }
  require every question in others { is_first_fault(history, is_backport, question.commit) }
  claim are_distinct(cycles + others) and are_apart(history.exported.links, cycles + others)

  all = cycles + others
  prove every j in cycles.size..all.size {
    every i in 0..j {
      all[i].commit != all[j].commit
        and not passes_through(history.exported.links, all[j].commit, all[i].commit)
    }
  } by {
    chains.one_step(history.exported.links, all[j].commit, all[i].commit)

    // A later question's chain is too short to hold an earlier one's commit.
    fault_is_alone(history, is_backport, all[j].commit, all[i].commit)
  }
}

// These are the questions about the first `count` cycles, in order.
spec fn are_about(cycles: [List<Size>], count: Int, questions: [Question]) -> Bool {
  count <= cycles.size
    and are_distinct(questions)
    and every question in questions {
      question.fault is :cycle(n) and n < count and cycles[n].has(question.commit)
    }
    and every j in 0..questions.size {
      every i in 0..j { cycle_number(questions[i]) <= cycle_number(questions[j]) }
    }
    and every n in 0..count {
      every commit in cycles[n] { asks_about(questions, commit) }
    }
}

spec fn cycle_number(question: Question) -> Int {
  if question.fault is :cycle(number) { number } else { -1 }
}

proof fn one_more_cycle(
  cycles: [List<Size>],
  count: Size,
  questions: [Question],
  more: [Question],
) {
  require chains.are_distinct(cycles), count < cycles.size, are_about(cycles, count, questions)
  require more.size == cycles[count].size
  require every k in 0..more.size {
    more[k].commit == cycles[count][k] and more[k].fault == :cycle(count)
  }

  claim are_about(cycles, count + 1, questions + more)
}

proof fn cycles_are_apart(links: [Size?], cycles: [List<Size>], questions: [Question]) {
  require chains.are_distinct(cycles), are_about(cycles, cycles.size, questions)
  require every members in cycles { chains.is_cycle(links, members) }
  claim are_apart(links, questions)

  prove every j in 0..questions.size {
    every i in 0..j {
      if passes_through(links, questions[j].commit, questions[i].commit) {
        cycle_number(questions[i]) == cycle_number(questions[j])
      }
    }
  } by {
    chains.cycle_is_shut(
      links,
      cycles[cycle_number(questions[j])],
      questions[j].commit,
      questions[i].commit,
    )
  }
}
