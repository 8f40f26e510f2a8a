#!/bin/sh
# Checks that README.md's program runs in a project of its own, and has nothing of ours to prove.
# A `proved require` on a `pub` function would be left to it, so such a function is `internal`.
set -e
package=$PWD
folder=$(mktemp -d)
trap 'rm -rf "$folder"' EXIT
stet new "$folder/app" tool empty
cd "$folder/app"
stet add "$package" local/upholstery
rm -f src/main.tests
sed -n '/^```stet/,/^```$/p' "$package/README.md" | grep -v '^```' > src/main.stet
stet prove
stet run src/main.stet | grep -x '244173 f1f1f1'
