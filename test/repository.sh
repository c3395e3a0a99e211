# The scripts that need real git begin by reading this with `.`. It leaves them in a new repository,
# on the branch main, and the files that they make go in the folder above.
command -v git > /dev/null || { echo "git isn't installed" > "$SKIP_FILE"; exit 0; }

export GIT_CONFIG_GLOBAL=/dev/null GIT_CONFIG_NOSYSTEM=1
git init -q repo
cd repo
git checkout -q -b main
git config user.name Ann
git config user.email ann@example.com

# Makes a commit with this message, which is a format for printf, and prints its hash. Any other
# arguments go to git commit.
change() {
  message=$1
  shift
  printf "$message" |
    git commit -q --allow-empty --allow-empty-message --cleanup=verbatim "$@" -F - 2> /dev/null
  git rev-parse HEAD
}

# Exports the branches that the first argument lists, as README.md says. Any others go to git log.
export_log() {
  branches=$1
  shift
  for branch in $branches; do
    git log --source --no-merges --notes=picks "$@" "$branch" 2> /dev/null
  done > ../history.log
}

repair() { "$PROGRAM" ../history.log --upstream main "$@" 2> ../err; }
