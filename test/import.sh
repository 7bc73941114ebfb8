#!/bin/sh
# Adds the package to a new program, and runs the README's example there. `stet add` refuses some
# unproved guards that `stet prove` passes in this folder.
set -e
package=$(pwd)
folder=$(mktemp -d)
trap 'rm -rf "$folder"' EXIT
stet new "$folder/office" tool empty
cd "$folder/office"
stet add "$package" dispatch/taxitty
sed -n '/^```stet$/,/^```$/p' "$package/README.md" | grep -v '^```' > src/main.stet
stet build src/main.stet -o "$folder/example"
test "$("$folder/example")" = "12 High St"
