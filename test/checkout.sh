#!/bin/sh
# Tests what a fresh checkout holds, going by the files that git tracks.
set -eu

cd "$(dirname "$0")/.."
if ! git ls-files --error-unmatch package.stet > /dev/null 2>&1; then
  echo "git doesn't track this copy of the project" > "$SKIP_FILE"
  exit 0
fi

# Says whether a file is a part of the project. If you add a new kind of file, list it here.
belongs() {
  case $1 in
    src/*.stet | src/*.tests | test/*.sh | slow/*.sh | proofs/found/*.found) ;;
    examples/*) git grep -qF "embed \"../$1\"" -- src ;;
    examples.jsonl | ticket.jsonl | turns.jsonl) ;;
    README.md | NOTES.md | SPEC.md | TICKET.md | REVIEWS.md | AGENTS.md | CLAUDE.md) ;;
    package.stet | .ci/run | .gitattributes | .gitignore) ;;
    *) false ;;
  esac
}

strays=$(git ls-files | while IFS= read -r file; do belongs "$file" || echo "$file"; done)
[ -z "$strays" ] || { echo "nothing is known to use these files: $strays"; exit 1; }

bytes=$(git ls-files --stage | cut -d ' ' -f 2 | git cat-file --batch-check='%(objectsize)' |
  awk '{ total += $1 } END { printf "%.0f", total }')
[ "$bytes" -lt 1000000 ] || { echo "a checkout should be under 1 MB, but has $bytes bytes"; exit 1; }
