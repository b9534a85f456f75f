#!/bin/sh
# Runs test/exec_thread.py 192 times, which takes about three minutes. PROGRAM is the built tether.
test=$(realpath "$(dirname "$0")/../test/exec_thread.py")
PROGRAM=$(realpath "$PROGRAM")
folder=$(mktemp -d)
trap 'rm -rf "$folder"' EXIT
cd "$folder" && BATCHES=24 PROGRAM=$PROGRAM "$test"
