// A slow model of a session, written from README.md and NOTES.md. It keeps hashes as text, walks
// each chain anew, and shares no code with the program.
import ./samples { exported, full, noted, with_headers, written }

// The first five are in the log. "dddd" is ambiguous, and the map rewrites `stale` to `a`.
pub table Name | digits: Str {
  a            | "a"
  b            | "b"
  c            | "c"
  d            | "dddd1"
  e            | "dddd2"
  stale        | "e1"
  lost         | "f"
  outside      | "9"
}

pub const in_log: [Name; 5] = [:a, :b, :c, :d, :e]

pub type Mention = whole(Name) | short(Name)

pub fn Mention.text(self) -> Text {
  match self {
    :whole(name) => full(name.digits)
    :short(name) => full(name.digits).first_bytes(4)
  }
}

pub type Line = pick(Mention) | signed | reviewed
pub type Block = List<Line> where it.size <= 4

pub table Subject | text: Str   | topic: Str {
  fix             | "Fix"       | "fix"
  tagged          | "[1.2] Fix" | "fix"
  docs            | "Docs"      | "docs"
}

pub type Branch = main | v1 | v2

// A piled commit begins with the block of the one that it was picked from, as git makes it.
pub data Draft { branch: Branch, subject: Subject, block: Block, is_piled: Bool }

pub type Note = original | picks(earlier: Mention?, last: Mention, is_confirmed: Bool)

// `block` is the message's, but with the line that an upstream line stands for, or the note's
// lines.
type Entry {
  name: Name,
  branch: Branch,
  subject: Subject,
  upstream_line: Mention?,  // in a paragraph above the block
  message: List<Line>,
  named: List<Mention>,  // by the message, with its upstream line if that counts
  note: Note?,
  block: List<Line>,
}

pub type Model {
  entries: List<Entry> = [],
  has_upstream: Bool,
  exported: Map<Text, Text> = Map(),
  links: Map<Text, Text> = Map(),
  confirmed: Set<Text> = Set(),
  confirmed_by_notes: Set<Text> = Set(),
}

fn mentions(block: [Line]) -> List<Mention> {
  block.filter_map(line => if line is :pick(mention) { mention } else { none })
}

fn Note.mentions(self) -> List<Mention> {
  :picks(earlier, last, _) = self else return []
  [earlier, last].filter_map(mention => mention)
}

fn Note.lines(self) -> List<Text> {
  :picks(_, _, is_confirmed) = self else return ["(original)"]
  note_lines(@mentions().map(mention => mention.text()), is_confirmed)
}

fn note_lines(picks: [Text], is_confirmed: Bool) -> List<Text> {
  var lines = picks.map(hash => "(cherry picked from commit {hash})")
  if is_confirmed { lines.push("(confirmed)") }
  lines
}

fn with_note(message: [Line], note: Note) -> List<Line> {
  var block = List<Line>(), left = mentions(message).size
  for line in message {
    if line is not :pick(_) { block.push(line) } else { left -= 1 }
    if line is :pick(_) and left == 0 { block.append(note.mentions().map(it => Line.pick(it))) }
  }

  if mentions(message).is_empty() { block.append(note.mentions().map(it => Line.pick(it))) }
  block
}

pub fn Model.new(
  drafts: [Draft],
  has_upstream: Bool,
  notes: [Note?] = [],
  upstream_lines: [Mention?] = [],
) -> Model {
  var model = Model { has_upstream }
  for i, draft in drafts {
    var message: List<Line> = copy draft.block
    if draft.is_piled and mentions(message).last() is some(:whole(source)) {
      if model.entries.get(Int(source)) is some(entry) { message = entry.message + message }
    }

    note = if i < notes.size { notes[i] } else { none }
    upstream_line = if i < upstream_lines.size { upstream_lines[i] } else { none }
    var block = message
    if upstream_line is some(it) and mentions(message).is_empty() { block.push(:pick(it)) }
    named = mentions(block)
    if note is some(it) { block = with_note(block, it) }
    (name, branch, subject) = (in_log[i], draft.branch, draft.subject)
    model.entries.push(Entry { name, branch, subject, upstream_line, message, named, note, block })
  }

  for name in in_log {
    source = model.picks(name).last() else continue
    model.exported[full(name.digits)] = source
  }

  for entry in model.entries {
    if entry.note == Note.original { model.confirmed.add(full(entry.name.digits)) }
    some(:picks(_, last, true)) = entry.note else continue
    hash = model.newest(last.text())
    if not is_in_log(hash) and model.expansions(hash).size < 2 {
      model.confirmed_by_notes.add(hash)
    }
  }

  model.confirmed.add_all(model.confirmed_by_notes)
  model.links = model.exported
  model
}

fn Model.expansions(self, text: Str) -> List<Text> {
  if text.size == 40 { return [text] }
  Name.all
    .filter(name => name is not (:lost | :outside) or @is_named_in_full(name))
    .map(name => Text(full(name.digits)))
    .filter(hash => hash.starts_with(text))
}

fn Model.is_named_in_full(self, name: Name) -> Bool {
  @entries.any(entry => entry.block.has(Line.pick(:whole(name))))
}

fn Model.newest(self, text: Str) -> Text {
  [hash] = @expansions(text) else return text
  if hash == full(Name.stale.digits) { full(Name.a.digits) } else { hash }
}

fn Model.picks(self, name: Name) -> List<Text> {
  mentions(@entries[Int(name)].block).map(mention => @newest(mention.text()))
}

fn walk(links: Map<Text, Text>, start: Str) -> List<Text> {
  var path: List<Text> = [start]
  while links.get(path[path.size - 1]) is some(next) and not path.has(next) { path.push(next) }
  path
}

fn root_in(links: Map<Text, Text>, start: Str) -> Text? {
  path = walk(links, start)
  if links.has(path[path.size - 1]) { none } else { path[path.size - 1] }
}

pub fn Model.chain(self, start: Str) -> List<Text> { walk(@links, start) }
pub fn Model.exported_chain(self, start: Str) -> List<Text> { walk(@exported, start) }

fn is_in_log(hash: Str) -> Bool { in_log.any(name => full(name.digits) == hash) }

// Returns the name of the refusal, if the answer is refused.
pub fn Model.answer(edit self, at: Str, typed: Str) -> Text? {
  original = @newest(typed)
  is_named = @exported.values().has(original) or @confirmed.has(original)
  is_new = not is_in_log(original) and not is_named
  if @expansions(typed).size > 1 { return "ambiguous" }
  if is_new and original.size < 40 { return "unknown" }
  if original != at and @chain(original).has(at) { return "makes_cycle" }

  if original == at { @links.swap_remove(at) } else { @links[at] = original }
  if is_new or original == at { @confirmed.add(original) }
  none
}

fn Model.note_takes_away(self, commit: Str, hash: Str) -> Bool {
  entry = @entries.first_where(it => full(it.name.digits) == commit) else return false
  note = entry.note else return false
  entry.named.any(it => @newest(it.text()) == hash)
    and not note.mentions().any(it => @newest(it.text()) == hash)
}

// Returns what each of the commit's cherry-pick lines should name, or none where it's dropped, and
// then the line that's added, if there's one.
fn Model.corrected_picks(self, name: Name) -> List<Text?> {
  hash = full(name.digits)
  picks = @picks(name)
  earlier = picks.first_items(max(picks.size - 1, 0))
  if not @links.has(hash) { return picks.map(_ => none) }
  if root_in(@links, hash) is some(root) and (is_in_log(root) or @confirmed.has(root)) {
    // From the last line up, the lines may spell out the chain. A cycle's chain goes on forever.
    var spelled = List<Text>()
    for pick in reverse picks {
      if @exported.get(spelled.last() else hash) == pick { spelled.push(pick) }
    }

    kept: List<Text?> = earlier.map(pick => {
      joins = @chain(hash).any(step => step == pick or root_in(@exported, pick) == step)
      is_removed = @exported_chain(hash)[1..].any(step => @note_takes_away(step, pick))
      if spelled.has(pick) or joins or is_removed { return none }
      pick
    })

    return kept + [root]
  }

  source = (@chain(hash)[1..] + [hash]).first_where(it => is_in_log(it) or not @links.has(it))
  kept: List<Text?> = earlier.map(pick => pick)
  kept + [source]
}

fn block_lines(block: [Line], picks: [Text?]) -> List<Text> {
  var lines = List<Text>(), used = 0
  is_added = picks.size > mentions(block).size
  for line in block + List.filled(Int(is_added), Line.pick(:whole(:a))) {
    match line {
      :signed => lines.push("Signed-off-by: Ann")
      :reviewed => lines.push("Reviewed-by: Bo")
      :pick(_) => {
        if picks[used] is some(hash) { lines.push("(cherry picked from commit {hash})") }
        used += 1
      }
    }
  }

  lines
}

fn Model.printed(self, entry: Entry) -> Text {
  picks = @corrected_picks(entry.name)
  lines = block_lines(entry.block, picks)
  ambiguous = Set.of(picks.filter_map(pick => pick).filter(pick => @expansions(pick).size > 1))
  text =
    written(entry.name.digits, entry.branch.name, entry.subject.text, lines.map(line => line[..]))
  with_headers(text, ambiguous.map(hash => "Ambiguous: {hash}"))
}

fn Entry.exported(self, note: [Text]) -> Text {
  var lines: List<Text> = [@subject.text, ""]
  if @upstream_line is some(named) { lines.append(["commit {named.text()} upstream.", ""]) }
  lines.append(block_lines(@message, mentions(@message).map(it => it.text())))
  message = exported(@name.digits, @branch.name, lines.map(line => line[..]))
  if note.is_empty() { message } else { message + noted(note.map(line => line[..])) }
}

pub fn Model.log(self) -> Text {
  @entries.map(entry => entry.exported(entry.note?.lines() else [])).join("\n")
}

pub fn Model.corrected_log(self) -> Text { @entries.map(entry => @printed(entry)).join("\n") }

// Returns the lines of the note that the script sets on the commit, if it sets one.
fn Model.new_note(self, entry: Entry) -> List<Text>? {
  hash = full(entry.name.digits)
  picks = @corrected_picks(entry.name).filter_map(pick => pick)
  is_original = @confirmed.has(hash)
  is_confirmed =
    root_in(@links, hash) is some(root) and not is_in_log(root) and @confirmed.has(root)
  note: List<Text> = if is_original { ["(original)"] } else { note_lines(picks, is_confirmed) }
  is_changed = picks != mentions(entry.block).map(mention => mention.text())
  is_needed = is_changed or is_original or is_confirmed or entry.note is not none
  if is_needed and entry.note?.lines() != note { note } else { none }
}

pub fn Model.script(self) -> Text {
  var script = "set -e\n"
  for entry in @entries {
    messages = (@new_note(entry) else continue).map(line => "-m '{line}'").join(" ")
    hash = full(entry.name.digits)
    script.add("git notes --ref=picks add -f {messages} {hash} # {entry.subject.text}\n")
  }

  script
}

// Returns the log as git would export it after running this script.
pub fn Model.log_after(self, script: Str) -> Text {
  @entries
    .map(entry => {
      line = script.lines().last_where(it => it.contains("' {full(entry.name.digits)} #"))
        else return entry.exported(entry.note?.lines() else [])
      entry.exported(line.split('\'').filter(part => part.starts_with("(")).map(part => Text(part)))
    })
    .join("\n")
}

fn Model.is_original(self, entry: Entry) -> Bool {
  if not mentions(entry.block).is_empty() { return false }
  if entry.note == Note.original { return true }
  if @has_upstream { return entry.branch == :main }
  sharing = @entries.filter(
    it => mentions(it.block).is_empty()
      and it.note is none
      and it.subject.topic == entry.subject.topic
  )
  untagged = sharing.filter(it => it.subject != :tagged)
  pool = if untagged.is_empty() { sharing } else { untagged }
  branch = @entries.first_where(it => pool.any(other => other.branch == it.branch))?.branch
  pool.last_where(it => it.branch == branch)?.name == entry.name
}

// A sound commit is an original, or names one by a hash that wasn't rewritten, or its chain ends at
// a hash that a note confirms.
pub fn Model.is_sound(self, name: Name) -> Bool {
  if @exported_chain(full(name.digits)).any(hash => @confirmed_by_notes.has(hash)) { return true }
  entry = @entries[Int(name)]
  (:whole(named) | :short(named)) = mentions(entry.block).last() else return @is_original(entry)
  source = @exported[full(name.digits)]
  named != :stale and @entries.any(it => full(it.name.digits) == source and @is_original(it))
}

fn Model.original_of(self, start: Str) -> Text? {
  root = try root_in(@links, start)
  if is_in_log(root) or @confirmed.has(root) { root } else { none }
}

// What a question offers, in this order. The model's subjects match perfectly or not at all.
pub data Offers { resolved: Text?, by_own_subject: List<Text>, by_backport: List<Text> }

pub fn Model.offers(self, at: Str) -> Offers {
  example = @entries.first_where(it => full(it.name.digits) == at)
    else @entries.last_where(it => @exported.get(full(it.name.digits)) == at)
    else panic("a lost hash is named by some commit")
  alike = @entries
    .filter(it => it.subject.topic == example.subject.topic)
    .map(it => Text(full(it.name.digits)))
    .filter(hash => not @chain(hash).has(at))
  Offers {
    resolved: if @links.has(at) { @original_of(at) } else { none },
    by_own_subject: alike.filter(hash => not @links.has(hash)),
    by_backport: alike.filter(hash => @links.has(hash)).filter_map(hash => @original_of(hash)),
  }
}
