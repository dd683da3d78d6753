#!/bin/sh
# Adds the package to a new project, and releases the README's example there, which has to print
# what the README shows. An importer's release can depend on this package's proofs in ways that no
# check made from inside it shows.
set -eu

package=$PWD
project=$(mktemp -d)
trap 'rm -rf "$project"' EXIT
cd "$project"

stet new . tool empty
stet add "$package" lab/reach_coder > added.txt 2>&1 || { cat added.txt; exit 1; }
if grep -E 'unproved guard|may not terminate' added.txt; then exit 1; fi

sed -n '/^```stet$/,/^```$/p' "$package/README.md" | grep -v '^```' > src/main.stet
stet release
out/main > printed.txt
sed -n '/^```text$/,/^```$/p' "$package/README.md" | grep -v '^```' | diff - printed.txt
