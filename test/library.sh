#!/bin/sh
# Uses the library as its users do: adds it to a project of their own, and runs README.md's example.
set -eu

library=$(cd "$(dirname "$0")/.." && pwd)
scratch=$(mktemp -d)
trap 'rm -rf "$scratch"' EXIT

stet new "$scratch/caller" tool empty > /dev/null
cd "$scratch/caller"
stet add "$library" vending/refill

sed -n '/^```stet$/,/^```$/p' "$library/README.md" | grep -v '^```' > src/example.stet
stet test src/example.stet
