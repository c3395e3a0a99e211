import ../samples { written }

test "an upstream line names what a cherry-pick line in its place would" (
  above: List<Line>,
  below: List<Line>,
) {
  start = ["Fix"]
    + above
      .filter(line => line is not (:picked | :upstream | :bracketed | :reverting))
      .map(line => line.text)
  end = below.filter(line => line != :picked).map(line => line.text)
  line = each("commit ABCD upstream.", "commit abcd upstream", "[ Upstream commit abcd ]\r")
  expect with_message(start + [line] + end).picks()
    == with_message(start + [Line.picked.text] + end).picks()
}

test "only a cherry-pick line names an original below the line that says what's reverted" (
  above: List<Line>,
  below: List<Line>,
) {
  reverts = each("This reverts commit", "This reverts commit abcd.", "This reverts commits 1 and 2")
  start = above.map(line => line.text) + [reverts]
  picked = below.filter(line => line == :picked)
  expect with_message(start + below.map(line => line.text)).picks()
    == with_message(start + picked.map(line => line.text)).picks()
}

test "an upstream line in a block stays, and only counts if this tool can't have written the entry" {
  (line, signed) = (Line.upstream.text, Line.signed.text)
  block: List<Trailer> = [other(line), other(signed)]
  expect with_message(["Fix", "", line, signed]).trailers == block + [Trailer.pick("1111")]
  expect parse(written("a", "", "Fix", [line, signed]))[0].trailers == block

  // These have no author either, but they have more than a subject and a block.
  expect parse(written("a", "", "Fix", [line]))[0].picks() == ["1111"]
  expect parse(written("a", "", "Fix", [line, "", signed]))[0].picks() == ["1111"]
}
