#!/bin/sh
# Builds the demo, runs it in an empty folder, and checks what it saves.
set -e
work=$(mktemp -d)
trap 'rm -r "$work"' EXIT
stet build demo/main.stet -o "$work/demo"
cd "$work"
./demo > printed.txt

# Each picture has a header of 15 bytes, and then a byte for each cell.
[ "$(wc -c < picture.pgm)" -eq 160015 ]
[ "$(wc -c < preview.pgm)" -eq 160015 ]
[ "$(grep -c '^Tie off' winding.txt)" -eq 2 ]

# The thread has to take away at least nine tenths of the bare board's error.
tr -d ,. < printed.txt | awk '/^The error fell/ { good = $7 * 10 < $5 } END { exit !good }'

# These were taken before thread and boards had shades, and mustn't change.
[ "$(cksum < preview.pgm)" = "46795360 160015" ]
[ "$(cksum < winding.txt)" = "278355176 21869" ]
