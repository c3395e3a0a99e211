part of history

spec fn is_named(commits: [Commit], hash: Hash) -> Bool {
  any commit in commits { commit.trailers.has(Trailer.pick(hash)) }
}

spec fn is_end(links: [Size?], start: Int, end: End) -> Bool {
  every root in 0..links.size {
    resolves_to(links, start, root) == (end is :root(it) and it == root)
  } and if end is :root(root) { root < links.size }
}

spec fn are_ends(links: [Size?], ends: [End]) -> Bool {
  ends.size == links.size and every i in 0..links.size { is_end(links, i, ends[i]) }
}
