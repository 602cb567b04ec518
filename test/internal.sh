#!/bin/sh
# If a function that has a `proved require` is `pub`, every project that adds the package has to prove
# all the claims again, which takes minutes. So those are `internal`. slow/user_project.sh tries it.
awk '
  /^(pub |internal )?(inline |simd |spec |proof )?fn / { signature = $0 }
  /^ *proved require / && signature ~ /^pub / { print FILENAME ": " signature; found = 1 }
  END { exit found }
' ./*.stet
