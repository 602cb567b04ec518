#!/bin/sh
# Adds the package to a new project, as a user would, and runs the README's examples there. That
# project shouldn't be warned of a guard, or have to prove the package's claims again.
#
# Run it from the package's folder. `stet add` takes over a minute the first time, since it proves
# the guards, so the gate leaves this out.
set -eu
package=$(pwd)
project=$(mktemp -d)
trap 'rm -rf "$project"' EXIT
cd "$project"

stet new . tool empty > /dev/null
rm -f src/*.tests
stet add "$package" lab/timetags > added.txt 2>&1 || { cat added.txt; exit 1; }
if grep 'unproved guard' added.txt; then exit 1; fi

# Runs the README's example with this number, and compares what it prints with the other arguments.
try_example() {
  awk -v wanted="$1" '/^```/ { inside = $0 == "```stet" && ++seen == wanted; next } inside' \
    "$package/README.md" > src/main.stet
  shift

  stet prove > proved.txt 2>&1 || { cat proved.txt; exit 1; }
  if grep '^Proved' proved.txt; then
    echo "A user has to prove the package's claims." >&2
    exit 1
  fi

  stet run src/main.stet > printed.txt
  printf '%s\n' "$@" | diff - printed.txt
}

try_example 1 '[[100, 4100], [90, 4170]]' '4070..4201' '4070'
try_example 2 '412 true pairs' 'delay 33'
