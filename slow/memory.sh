#!/bin/sh
# Checks that no puzzle in slow/memory.stet takes more memory than README.md's figures allow for its
# max_states. Run it from the package's folder, with GNU time installed. It takes minutes, and 7 GB.
set -eu

scratch=$(mktemp -d)
trap 'rm -rf "$scratch"' EXIT
stet build slow/memory.stet -o "$scratch/memory"

status=0
for name in $("$scratch/memory"); do
  allowed=$(env time -f %M -o "$scratch/peak" "$scratch/memory" "$name")
  used=$(($(cat "$scratch/peak") * 1024))
  echo "$name: took $((used / 1000000)) MB, and README.md allows $((allowed / 1000000)) MB"
  [ "$used" -le "$allowed" ] || status=1
done
exit $status
