test "a hash has 4 to 64 hex digits, in either case" {
  expect parse("AbC1") == "abc1"
  expect parse("f".repeat(64)) is not none
  expect parse(each("", "abc", "abcg", " abcd", "abcé", "f".repeat(65))) is none
}

test "a full hash has 40 or 64 digits" {
  size = each(4..=64)
  expect (parse_full("a".repeat(size)) is not none) == (size == 40 or size == 64)
}

test "a trailer is written as git writes it" {
  expect trailer_line("abc123") == "(cherry picked from commit abc123)"
  expect parse_trailer("(cherry picked from commit ABC123)") == "abc123"
}

test "a line that only looks like a trailer isn't one" {
  line = each(
    "(cherry picked from commit )",
    "(cherry picked from commit abc123",
    "(cherry picked from commit main)",
    "see (cherry picked from commit abc123)",
  )
  expect parse_trailer(line) is none
}

test "an upstream line has one of two forms, and its hash is as in a trailer" {
  hash: Text = each("abc", "abcd", "ABC123", "abcg", "", "f".repeat(64), "f".repeat(65))
  line = each("commit {hash} upstream.", "commit {hash} upstream", "[ Upstream commit {hash} ]")
  expect parse_upstream(line) == parse_trailer("(cherry picked from commit {hash})")
}

test "a line that's spelled or spaced otherwise isn't an upstream line" {
  line = each(
    "Commit abcd upstream.",
    "commit abcd Upstream.",
    "commit  abcd upstream.",
    "commit abcd  upstream.",
    "commit abcd upstream..",
    "commit abcd upstream. See there.",
    "commit abcd",
    "commit upstream.",
    "commit abcd ]",
    " commit abcd upstream.",
    "This reverts commit abcd upstream.",
    "[Upstream commit abcd]",
    "[ Upstream commit abcd]",
    "[ upstream commit abcd ]",
    "[ Upstream commit abcd ].",
    "[ Upstream commit abcd upstream.",
    "[ Upstream commit abcd ef01 ]",
    "[ Upstream commit ]",
    "\t[ Upstream commit abcd ]",
  )
  expect parse_upstream(line) is none
}
