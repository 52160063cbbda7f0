#!/bin/sh
# Another project has to be able to add the library, and to run README.md's example against it.
set -eu

library=$(cd "$(dirname "$0")/.." && pwd)
scratch=$(mktemp -d)
trap 'rm -rf "$scratch"' EXIT
cd "$scratch"

stet new . tool empty
stet add "$library" charity/housed
sed -n '/^```stet$/,/^```$/{ /^```/!p; }' "$library/README.md" > src/main.stet

printed=$(stet run src/main.stet)
expected="212 nights, 1 reached
nights_housed was 212, and is now 202"
[ "$printed" = "$expected" ] || { echo "the example printed: $printed"; exit 1; }
