#!/bin/sh
# Adds the package to a new project, as README.md says to, and proves and runs the example there.
# An importer proves the package's claims again, and a proof that passes here can fail there.
set -eu

package=$PWD
scratch=$(mktemp -d)
trap 'rm -rf "$scratch"' EXIT

cd "$scratch"
stet new app tool empty
cd app
stet add "$package" local/filler

sed -n '/^```stet$/,/^```$/p' "$package/README.md" | grep -v '^```' > src/main.stet
stet prove --thorough --fix
stet run > ../printed
printf '3\nnight or rest\nnight rest rest rest day for 5\n' | diff - ../printed
