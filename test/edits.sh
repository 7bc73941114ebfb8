#!/bin/sh
# Edits inside a huge line of tabs, and brings it back with Up. It fails if a key is refused, or the
# job reads the wrong line.
set -e
folder=$(mktemp -d)
trap 'rm -rf "$folder"' EXIT
stet build bench/edits.stet -o "$folder/edits"
"$folder/edits"
