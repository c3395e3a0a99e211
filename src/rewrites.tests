import ./samples { full, map_of }

test "rewrites are applied until nothing changes, in any order of lines" {
  rewrites = parse(map_of([("b", "c"), ("c", "d"), ("a", "b")]))
  expect rewrites.apply(full(each("a", "b", "c", "d"))) == full("d")
  expect rewrites.apply(full("e")) == full("e")
}

test "the later of two lines for a hash is the newer" {
  expect parse(map_of([("a", "b"), ("a", "c")])).apply(full("a")) == full("c")
}

test "filter-repo's header, unchanged commits and dropped commits rewrite nothing" {
  rewrites = parse("old    new\r\n# a comment\n\n" + map_of([("a", "a"), ("b", "0")]))
  expect rewrites.steps.is_empty()
}

test "a line that isn't two full hashes is refused" {
  line = each(full("a") + "", "{full("a")} abcd", "abcd {full("a")}", "{full("a")} {full("b")} x")
  expect parse("\n{line}\n") fails MapError.bad_line(2)
}

test "a cycle of rewrites is refused" {
  expect parse(map_of([("a", "b"), ("b", "c"), ("c", "b")])) fails MapError.endless(_)
}

type Name = a | b | c | d | e

test "matches rewriting one step at a time" (pairs: List<(Name, Name)>) {
  map = map_of(pairs.map(((before, after)) => (before.name, after.name)))
  var newest = Name.all.map(name => name), has_cycle = false
  for round in 0..=Name.all.size {
    for edit name in newest {
      (_, next) = pairs.last_where(((before, _)) => before == name) else continue
      if round == Name.all.size and next != name { has_cycle = true }
      name = next
    }
  }

  if has_cycle {
    expect parse(map) fails MapError.endless(_)
  } else {
    rewrites = parse(map)
    for i, name in Name.all {
      expect rewrites.apply(full(name.name)) == full(newest[i].name)
    }
  }
}
