#!/bin/sh
# Runs each load in bench/main.stet at full size. It fails if any booking is delivered wrongly.
set -e
folder=$(mktemp -d)
trap 'rm -rf "$folder"' EXIT
stet build bench/main.stet -o "$folder/bench"
"$folder/bench"
