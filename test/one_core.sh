#!/bin/sh
# Runs small_integers.stet on one core, where it has to get the same answers as on several.
set -eu
folder=$(mktemp -d)
trap 'rm -rf "$folder"' EXIT

stet build test/small_integers.stet -o "$folder/program"
STET_CORES=1 "$folder/program"
