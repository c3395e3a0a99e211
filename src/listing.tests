import ./git_log
import ./rewrites
import ./samples { entry, full, map_of, noted }

// The map rewrites `c` and `d` to `a`.
type Id = a | b | c | d
type Branch = main | v1 | v2

fn newest(id: Id) -> Id {
  if id == :b { :b } else { :a }
}

test "a commit is kept once, with the message of its newest hash or else of its first entry" (
  entries: List<(Id, Branch)>,
) {
  log = git_log.parse(entries.map(((id, branch)) => entry(id.name, branch.name, id.name)).join(""))
  names = Names.new(log, rewrites.parse(map_of([("c", "d"), ("d", "a")])))
  has_upstream = each(false, true)

  var expected = List<Commit>()
  for (id, branch) in entries {
    hash = full(newest(id).name)
    if expected.any(commit => commit.hash == hash) { continue }
    same = entries.filter(((other, _)) => newest(other) == newest(id))
    is_on_main = has_upstream and same.any(((_, on)) => on == :main)
    is_newest_listed = same.any(((other, _)) => other == newest(id))
    expected.push(Commit {
      hash,
      branch: if is_on_main { "main" } else { branch.name },
      subject: if is_newest_listed { newest(id).name } else { id.name },
      trailers: [],
    })
  }

  expect merge(log, names, if has_upstream { "main" } else { none }).commits == expected
}

test "a note counts if any entry of its hash shows it, but not from a hash whose message isn't kept" (
  entries: List<(Id, Bool)>,
) {
  texts = entries.map(((id, is_shown)) => {
    entry(id.name, "", "Fix") + if is_shown { noted(["(original)"]) } else { "" }
  })

  log = git_log.parse(texts.join(""))
  names = Names.new(log, rewrites.parse(map_of([("c", "d"), ("d", "a")])))
  for commit in merge(log, names, none).commits {
    ids = entries.map(((id, _)) => id).filter(id => full(newest(id).name) == commit.hash)
    kept = ids.first_where(id => id == newest(id)) else ids[0]
    expect (commit.note is not none) == entries.has((kept, true))
  }
}
