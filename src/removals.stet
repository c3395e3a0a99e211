// The hashes that notes took away. Git copies a message without its note, so their cherry-pick lines
// come back in later picks.
import ./chains { passes_through }
import ./git_log { Commit, picks_in }
import ./hashes { Hash }

// The commit's message names the hash, and its note doesn't.
pub spec fn is_removed_from(commit: Commit, hash: Hash) -> Bool {
  commit.replaced.has(hash) and not picks_in(commit.trailers).has(hash)
}

pub spec fn is_removed_along(commits: [Commit], links: [Size?], start: Int, hash: Hash) -> Bool {
  any at in 0..commits.size { passes_through(links, start, at) and is_removed_from(commits[at], hash) }
}
