import ./git_log
import ./model { Draft, Line, Mention, Model, Name, Note, Offers, in_log }
import ./samples { as_written, entry, full, history_of, line_naming, noted, pick_line, written }
import ./script
import ./subjects

pub fn session_of(entries: [Text], pairs: [(Str, Str)] = [], upstream: Text? = "main") -> Session {
  Session.new(history_of(entries, pairs, upstream))
}

type Reply = typed(Mention) | candidate(u8) | own | skip
type Replies = List<Reply> where it.size <= 12

fn Session.script(self) -> Text {
  commits = @history.corrected()
  script.format(commits, @history.notes_to_set(commits)).utf8_lossy()
}

fn Session.originals(self) -> List<Hash?> {
  ends = @history.chains.ends()[..@history.commits.size]
  ends.map(end => @history.trusted_root(end).map(root => @history.hash(root)))
}

// `next` is a run on the log as it's exported after the script.
fn expect_decisions_kept(first: Session, skipped: [Text], next: Session) {
  for question in next.questions { expect skipped.has(next.history.hash(question.commit)) }
  ends = first.history.chains.ends()
  for i, original in first.originals() {
    // An unknown abbreviation comes to stand for a hash that I typed, as README.md says.
    if ends[i] is :root(root) and first.history.hash(root) is "f000" | "9000" {
      typed = full(first.history.hash(root))
      if first.originals().has(typed) {
        expect next.originals()[i] == typed
        continue
      }
    }

    expect next.originals()[i] == original
  }
}

// Each is offered once and in its place, and nothing else is.
fn expect_offers(session: Session, question: Question, offers: Offers) {
  matching = offers.by_own_subject + offers.by_backport
  candidates = session.candidates(question)
  offered = candidates.map(candidate => Text(session.history.hash(candidate.commit)))
  expect offered.sorted()
    == Set.of([offers.resolved].filter_map(it => it) + matching).keys().sorted()
  expect offered
    .map(hash => (hash != offers.resolved, not offers.by_own_subject.has(hash)))
    .is_sorted()
  for i, candidate in candidates {
    expect (candidate.likeness == subjects.perfect) == matching.has(offered[i])
  }
}

// Gives the replies to a session and to the model, and then skips the remaining questions.
fn expect_same_as_model(
  drafts: [Draft],
  has_upstream: Bool,
  replies: [Reply],
  notes: [Note?] = [],
  upstream_lines: [Mention?] = [],
) {
  var model = Model.new(drafts, has_upstream, notes, upstream_lines)
  var asked = List<Text>(), answered = List<Text>()
  upstream: Text? = if has_upstream { "main" } else { none }
  pairs: List<(Str, Str)> = [("e1", "e2"), ("e2", "a")]
  var session = session_of([model.log()], pairs, upstream)
  var turn = 0, was_refused = false
  loop {
    before = session.history.corrected()
    expect git_log.format(before).utf8() == model.corrected_log()
    expect git_log.parse(git_log.format(before)) == before.map(as_written)
    expect session.script() == model.script()

    // The maintainer may stop here, which skips the rest.
    skipped = session.questions
      .map(it => Text(session.history.hash(it.commit)))
      .filter(hash => not model.chain(hash).any(step => answered.has(step)))
    next = session_of([model.log_after(session.script())], pairs, upstream)
    expect_decisions_kept(session, skipped, next)
    question = session.current() else break
    at = session.history.hash(question.commit)

    // No question is asked twice, whether outright or about a chain that's been answered.
    expect was_refused == asked.has(at) and not model.chain(at).any(hash => answered.has(hash))
    asked.push(at)
    offered = session.candidates(question).map(candidate => session.history.hash(candidate.commit))
    expect offered.all(hash => hash != at and model.chain(hash) == [hash])
    expect_offers(session, question, model.offers(at))

    reply = replies.get(turn) else Reply.skip
    turn += 1
    was_refused = false
    typed = match reply {
      :typed(mention) => Hash(mention.text())
      :candidate(index) if not offered.is_empty() => offered[Int(index) % offered.size]
      :own => at
      :candidate(_) | :skip => {
        session.skip()
        continue
      }
    }

    behind = in_log.map(name => full(name.digits)).filter(hash => model.chain(hash).has(at))
    refusal = model.answer(at, typed)
    carried = session.answer(typed) catch e {
      expect refusal == e.name and session.current() == question
      was_refused = true
      continue
    }

    expect refusal is none and carried == behind.count(hash => hash != at)
    answered.push(at)
    for i, commit in session.history.corrected() {
      expect behind.has(commit.hash) or commit == before[i]
    }
  }

  // Every commit that had a fault was asked about, or its chain passes through one that was.
  for name in in_log {
    chain = model.exported_chain(full(name.digits))
    expect model.is_sound(name) == not chain.any(hash => asked.has(hash))
  }
}

test "matches a model that walks each chain" (trailers: [Name?; 5], replies: [Name?; 12]) {
  drafts = List.filled_by(5, i => Draft {
    branch: if i < 2 { :main } else { :v1 },
    subject: :fix,
    block: if trailers[i] is some(name) { [:pick(:whole(name))] } else { [] },
    is_piled: false,
  })

  typed = replies.map(reply => if reply is some(name) { Reply.typed(:whole(name)) } else { :skip })
  expect_same_as_model(drafts, true, typed)
}

test "matches the model with any trailers, subjects and abbreviations" (
  drafts: [Draft; 5],
  replies: Replies,
) {
  expect_same_as_model(drafts, each(false, true), replies)
}

test "matches the model with any notes" (drafts: [Draft; 5], notes: [Note?; 5], replies: Replies) {
  expect_same_as_model(drafts, each(false, true), replies, notes)
}

// Each commit was picked from the one before it, and may add a line of its own.
test "matches the model with notes along a chain of picks" (
  own_lines: [Mention?; 5],
  notes: [Note?; 5],
  replies: Replies,
) {
  drafts = List.filled_by(5, i => {
    source: Mention? = if i > 0 { :whole(in_log[i - 1]) } else { none }
    block = [own_lines[i], source].filter_map(named => named.map(it => Line.pick(it)))
    Draft { branch: :v1, subject: :fix, block, is_piled: true }
  })

  expect_same_as_model(drafts, false, replies, notes[..each(1, 3, 5)])
}

test "matches the model with any upstream lines" (
  drafts: [Draft; 5],
  notes: [Note?; 5],
  upstream_lines: [Mention?; 5],
  replies: Replies,
) {
  expect_same_as_model(drafts, each(false, true), replies, notes[..each(0, 5)], upstream_lines)
}

test "a new pick of a resolved commit names nothing that the commit's own block doesn't" (
  drafts: [Draft; 5],
  notes: [Note?; 5],
) {
  log = Model.new(drafts, false, notes).log()
  source = each(0..5)

  // Git copies the message, whatever the note says.
  listed = git_log.parse(log)[source]
  copied =
    (if listed.note is none { listed.picks() } else { listed.picks_before_note }) + [listed.hash]
  lines = copied.map(hash => "    {line_naming(hash)}\n").join("")
  session = session_of([log, entry("7", "v1", "Fix"), lines], [("e1", "a")])
  original = session.originals()[source] else return
  blocks = session.history.corrected()
  expect blocks[5].picks().all(hash => hash == original or blocks[source].picks().has(hash))
}

test "an ambiguous abbreviation that I skipped stays so when a note replaces one of its hashes" {
  log: List<Text> = [
    entry("aaaa1", "main", "Docs"),
    entry("d", "main", "Fix"),
    written("c", "v1", "Fix", [line_naming("aaaa")]),
    entry("b", "v1", "Fix", ["aaaa2"]),
  ]
  var first = session_of(log)
  _ = first.answer(full("d"))
  next = session_of(log + [noted([pick_line("d")])])
  expect first.script().contains("-m '{pick_line("d")}' {full("b")}")
  expect next.questions.size == 1 and next.originals()[2] is none
  expect_decisions_kept(first, ["aaaa"], next)
}

table Alike | digits: Str {
  first     | "abcd11"
  second    | "abcd12"
  third     | "abcd21"
}

type Digits = Int where 4 <= it <= 6

// One of the hashes that begin alike, which is whole if it has no count of digits.
data Naming { hash: Alike, digits: Digits? }

fn Naming.text(self) -> Text { full(@hash.digits).first_bytes(@digits else 40) }
fn Naming.line(self) -> Text { line_naming(@text()) }

data Picked { earlier: Naming?, last: Naming, note: Naming?, is_answered: Bool }

// The hashes that make an abbreviation ambiguous may be in the log, the map, a message or a note.
test "an abbreviation that I left ambiguous still is in each run on a written log" (
  listed: Alike?,
  mapped: Alike?,
  commits: [Picked; 4],
) {
  var log: List<Text> = [entry("e", "main", "Fix")], pairs = List<(Str, Str)>()
  var whole = Set.of([listed, mapped].filter_map(hash => hash))
  if listed is some(hash) { log.push(entry(hash.digits, "main", "Docs")) }
  if mapped is some(hash) { pairs.push((hash.digits, "e")) }
  for i, commit in commits {
    named = [commit.earlier, commit.last].filter_map(it => it)
    log.push(entry("{i + 1}", "v1", "Fix") + "\n" + named.map(it => "    {it.line()}\n").join(""))
    if commit.note is some(it) { log.push(noted([it.line()])) }
    for it in named + [commit.note].filter_map(it => it) {
      if it.digits is none { whole.add(it.hash) }
    }
  }

  var session = session_of(log, pairs)
  while session.current() is not none {
    if commits[session.position % 4].is_answered {
      _ = session.answer(full("e"))
    } else {
      session.skip()
    }
  }

  left = session.history.corrected()
  for _ in 0..2 {
    session = session_of([git_log.format(session.history.corrected()).utf8_lossy()])
    for i, commit in left {
      for k, hash in commit.picks() {
        if whole.count(it => full(it.digits).starts_with(hash)) < 2 { continue }
        expect session.history.commits[i].picks().has(hash)
        if k == commit.picks().size - 1 {
          expect session.questions.any(it => session.history.hash(it.commit) == hash)
        }

        var history = copy session.history
        for typed in [hash, Hash(hash.first_bytes(4))] {
          expect history.answer(i, typed) fails :ambiguous
        }
      }
    }
  }
}
