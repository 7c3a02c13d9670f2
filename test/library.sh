#!/bin/sh
# Adds the library to another project, as README.md says to, and runs README.md's example there.
set -e

project=$(cd "$(dirname "$0")/.." && pwd)
work=$(mktemp -d)
trap 'rm -rf "$work"' EXIT
cd "$work"

stet new caller tool empty
cd caller
stet add "$project" fan/who_misses
sed -n '/^```stet$/,/^```$/p' "$project/README.md" | grep -v '^```' > src/readme.tests
stet test src/readme.tests
