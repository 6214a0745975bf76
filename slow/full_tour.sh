#!/bin/sh
# Takes the largest tour, of 250 built handsets, at the usual beat. It takes about ten minutes.
# Run it with the program's absolute path in PROGRAM.
set -e
scripts="$(cd "$(dirname "$0")/../test" && pwd)"
folder=$(mktemp -d)
trap 'rm -r "$folder"' EXIT

run() {
  mkdir "$folder/$1"
  (cd "$folder/$1" && "$scripts/$1" "$2" 500)
}

run tour.py 250
run handover.py 247
run paused_screen.py 250
