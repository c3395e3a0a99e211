fn chains_of(links: [Size?]) -> Chains { Chains { links: copy links } }

test "a chain ends at the commit that has no link" {
  expect chains_of([none, 0, 1, none, 1]).ends()
    == [:root(0), :root(0), :root(0), :root(3), :root(0)]
  expect chains_of([]).ends().is_empty()
}

test "a cycle is listed once, without the commits that only lead into it" {
  cycles = chains_of([1, 2, 3, 1, 4, none]).cycles()
  expect cycles.map(cycle => cycle.sorted()) == [[1, 2, 3], [4]]
}

// Returns the commits on a chain, by walking it until it ends or repeats.
fn walk(links: [Size?], start: Size) -> List<Size> {
  var path: List<Size> = [start]
  while links[path[path.size - 1]] is some(next) and not path.has(next) { path.push(next) }
  path
}

// Returns every way to link four commits.
fn small_worlds() -> List<List<Size?>> {
  List.filled_by(625, world => List.filled_by(4, i => {
    digit = world / 5.pow(i) % 5
    if digit == 4 { none } else { Size.of(digit) }
  }))
}

test "the cycles are exactly the chains that return to their start" {
  for links in small_worlds() {
    cycles = chains_of(links).cycles()
    for start in 0..links.size {
      path = walk(links, start)
      returns = links[path[path.size - 1]] == start
      expect cycles.count(cycle => cycle.has(start)) == if returns { 1 } else { 0 }
    }

    for cycle in cycles { expect cycle == walk(links, cycle[0]) }
  }
}

test "a very long chain resolves" {
  links: List<Size?> = List.filled_by(20_000, i => Size.of(i - 1))
  expect chains_of(links).ends().all(end => end == :root(0))
}

test "an answer carries to the commits behind it, and to no others" {
  var chains = chains_of([none, none, 1, 2, none, 4])
  expect chains.passing_through(1) == [false, true, true, true, false, false]
  expect chains.answer(1, 0)
  expect chains.ends() == [:root(0), :root(0), :root(0), :root(0), :root(4), :root(4)]
}

test "an answer that would make a cycle is refused" {
  var chains = chains_of([none, 0, 1])
  expect not chains.answer(0, 2)
  expect chains.links == [none, 0, 1]
}

test "calling a commit its own original breaks its cycle" {
  var chains = chains_of([1, 0, 1])
  expect chains.answer(0, 0)
  expect chains.ends() == [:root(0), :root(0), :root(0)]
}
