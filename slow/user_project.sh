#!/bin/sh
# Adds the package to a new project, as a user would, and runs the README's example there. That
# project shouldn't be warned of a guard, or have to prove the package's claims again.
#
# Run it from the package's folder. `stet add` takes over a minute the first time, since it proves
# the guards, so the gate leaves this out.
set -eu
package=$(pwd)
project=$(mktemp -d)
trap 'rm -rf "$project"' EXIT
cd "$project"

stet new . tool empty > /dev/null
rm -f src/*.tests
stet add "$package" lab/timetags > added.txt 2>&1 || { cat added.txt; exit 1; }
if grep 'unproved guard' added.txt; then exit 1; fi
sed -n '/^```stet$/,/^```$/p' "$package/README.md" | grep -v '^```' > src/main.stet

stet prove > proved.txt 2>&1 || { cat proved.txt; exit 1; }
if grep '^Proved' proved.txt; then
  echo "A user has to prove the package's claims." >&2
  exit 1
fi

stet run src/main.stet > printed.txt
printf '%s\n' '[[100, 4100], [90, 4170]]' '4070..4201' '4070' | diff - printed.txt
