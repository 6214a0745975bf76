#!/bin/sh
# Takes the largest tour, of 250 built handsets, at the usual beat. It takes about four minutes.
# Run it with the program's absolute path in PROGRAM.
set -e
script="$(cd "$(dirname "$0")/../test" && pwd)/tour.py"
folder=$(mktemp -d)
trap 'rm -r "$folder"' EXIT
cd "$folder"
"$script" 250 500
