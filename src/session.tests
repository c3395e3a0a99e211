import ./git_log
import ./rewrites
import ./samples { entry, full, map_of }

fn session_of(entries: [Text], pairs: [(Str, Str)] = []) -> Session {
  log = git_log.parse(entries.join("\n"))
  Session.new(History.new(log, rewrites.parse(map_of(pairs)), "main"))
}

fn Session.offered(self) -> List<Text> {
  question = @current() else panic("there's a question")
  @candidates(question).map(candidate => Text(@history.hash(candidate.commit).trim_chars("0")))
}

test "the roots are offered by how closely their subjects match" {
  session = session_of([
    entry("1", "v1", "Fix a leak in the parser"),
    entry("2", "v1", "Fix a leak in the parser", ["c"]),
    entry("3", "v2", "[v2] Fix a leak in the parser"),
    entry("a", "main", "Update docs"),
    entry("b", "main", "parser: fix leaks"),
    entry("c", "main", "Fix a leak in the parser (#12)"),
  ])
  expect session.offered() == ["c", "1", "b"]
}

test "a lost hash is matched by the subject of a commit that names it" {
  log = [entry("1", "v1", "Fix", ["f"]), entry("a", "main", "Docs"), entry("b", "main", "Fix")]
  expect session_of(log).offered() == ["b"]
}

test "the root that a chain already has comes first, whatever its subject" {
  log = [entry("1", "v1", "Fix", ["9"]), entry("a", "main", "Docs"), entry("b", "main", "Fix")]
  expect session_of(log, [("9", "a")]).offered() == ["a", "b"]
}

// The model has five commits in the log. Its map rewrites "e1" to "a" by way of "e2", and "f" is
// lost.
table Name | digits: Str {
  a        | "a"
  b        | "b"
  c        | "c"
  d        | "d"
  e        | "e"
  stale    | "e1"
  lost     | "f"
}

const in_log: [Name; 5] = [:a, :b, :c, :d, :e]

type Model { links: Map<Name, Name> = Map(), is_lost_confirmed: Bool = false }

fn newest(name: Name) -> Name {
  if name == :stale { :a } else { name }
}

fn Model.chain(self, start: Name) -> List<Name> {
  var path: List<Name> = [start], at = start
  while @links.get(at) is some(next) and not path.has(next) {
    path.push(next)
    at = next
  }

  path
}

// Returns the commit that the trailer should name.
fn Model.trailer(self, commit: Name) -> Name? {
  source = try @links.get(commit)
  path = @chain(commit)
  end = path[path.size - 1]
  if not @links.has(end) and (end != :lost or @is_lost_confirmed) { return end }
  if source == :lost { @links.get(:lost) else source } else { source }
}

test "matches a model that walks each chain" (trailers: [Name?; 5], replies: [Name?; 12]) {
  var model = Model {}, entries = List<Text>()
  for i, name in in_log {
    branch = if i < 2 { "main" } else { "v1" }
    picks: List<Str> = if trailers[i] is some(named) { [named.digits] } else { [] }
    entries.push(entry(name.digits, branch, "Fix", picks))
    if trailers[i] is some(named) { model.links[name] = newest(named) }
  }

  var is_lost_named = trailers.has(Name.lost), asked = List<Name>(), answered = List<Name>()
  var session = session_of(entries, [("e1", "e2"), ("e2", "a")]), turn = 0
  while session.current() is some(question) {
    hash = session.history.hash(question.commit)
    at = Name.all.first_where(name => full(name.digits) == hash) else panic("a known hash")

    // No question is asked twice, whether outright or about a chain that's been answered.
    expect not asked.has(at) and not model.chain(at).any(name => answered.has(name))
    asked.push(at)
    reply = replies[turn]
    turn += 1
    original = reply else {
      session.skip()
      continue
    }

    if newest(original) != at and model.chain(newest(original)).has(at) {
      expect session.answer(full(original.digits)) fails :makes_cycle
      session.skip()
      continue
    }

    before = session.history.corrected()
    behind = in_log.filter(name => model.chain(name).has(at))
    expect session.answer(full(original.digits)) == behind.count(name => name != at)
    for i, commit in session.history.corrected() {
      expect behind.has(in_log[i]) or commit == before[i]
    }

    answered.push(at)
    if newest(original) == at {
      model.links.swap_remove(at)
    } else {
      model.links[at] = newest(original)
    }

    if original == :lost and (at == :lost or not is_lost_named) { model.is_lost_confirmed = true }
    if original == :lost { is_lost_named = true }
  }

  for i, commit in session.history.corrected() {
    expect commit.picks()
      == if model.trailer(in_log[i]) is some(name) { [full(name.digits)] } else { [] }
  }

  // Every commit that had a fault was asked about, or its chain passes through one that was.
  for i, name in in_log {
    is_sound = match trailers[i] {
      none => i < 2
      some(:a) => trailers[0] is none
      some(:b) => trailers[1] is none
      else => false
    }

    expect is_sound == not model.chain(name).any(on_chain => asked.has(on_chain))
  }
}
