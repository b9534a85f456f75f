#!/bin/sh
# Runs the pollers and wrappers of test/suspended.py four times with a grace period of 1 s, which
# takes about two minutes. It needs a machine that's otherwise idle. PROGRAM is the built tether.
test=$(realpath "$(dirname "$0")/../test/suspended.py")
PROGRAM=$(realpath "$PROGRAM")
folder=$(mktemp -d)
trap 'rm -rf "$folder"' EXIT
cd "$folder" || exit
for _ in 1 2 3 4; do TIGHT_TIMES=1 PROGRAM=$PROGRAM "$test" Pollers Wrappers || exit; done
