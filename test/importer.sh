#!/bin/sh
# Runs the README's example in a project of its own. That project mustn't be left with any of the
# package's proofs to do, as it would be by a `proved require` on a `pub` function.
set -eu
package=$PWD
work=$(mktemp -d)
trap 'rm -rf "$work"' EXIT

cd "$work"
stet new user tool empty >/dev/null
cd user
stet add "$package" shapes/untangle >/dev/null
sed -n '/^```stet/,/^```$/p' "$package/README.md" | grep -v '^```' >src/main.stet

stet run src/main.stet >../printed
printf '[0, 1, 2, 3] after 1 swap\n0 goes to 1\n1 goes to 0\n' | diff - ../printed

stet prove >../proved 2>&1 || { cat ../proved; exit 1; }
if grep '^Proved' ../proved; then exit 1; fi
