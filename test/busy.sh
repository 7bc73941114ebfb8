#!/bin/sh
# Runs the busy office at full size. It fails if a job reads anything but what was meant, or if the
# echo differs from the plain version's, whose hash this is.
set -e
folder=$(mktemp -d)
trap 'rm -rf "$folder"' EXIT
stet build bench/busy.stet -o "$folder/busy"
"$folder/busy" | grep 'echo 089aed06ba42b2c6$'
