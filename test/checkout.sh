#!/bin/sh
# Tests what a fresh checkout holds, going by the files that git tracks.
set -eu

cd "$(dirname "$0")/.."
if ! git ls-files --error-unmatch package.stet > /dev/null 2>&1; then
  echo "git doesn't track this copy of the project" > "$SKIP_FILE"
  exit 0
fi

bytes=$(git ls-files --stage | cut -d ' ' -f 2 | git cat-file --batch-check='%(objectsize)' |
  awk '{ total += $1 } END { printf "%.0f", total }')
[ "$bytes" -lt 1000000 ] || { echo "a checkout should be under 1 MB, but has $bytes bytes"; exit 1; }
