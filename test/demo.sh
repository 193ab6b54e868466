#!/bin/sh
# Builds the demo, runs it in an empty folder, and checks what it saves.
set -e
work=$(mktemp -d)
trap 'rm -r "$work"' EXIT
stet build demo/main.stet -o "$work/demo"
cd "$work"
./demo > printed.txt

# Each picture has a header of 15 bytes, and then a byte for each cell.
[ "$(wc -c < picture.pgm)" -eq 160015 ]
[ "$(wc -c < preview.pgm)" -eq 160015 ]
[ "$(grep -c '^Tie off' winding.txt)" -eq 2 ]
[ "$(grep -c '^Tie off there: .* from this peg ' winding.txt)" -eq 2 ]

# The thread has to take away at least nine tenths of the bare board's error.
tr -d ,. < printed.txt | awk '/^The error fell/ { good = $7 * 10 < $5 } END { exit !good }'

# Change these checksums only when the plan or the sheet is meant to change.
[ "$(cksum < preview.pgm)" = "46795360 160015" ]
[ "$(cksum < winding.txt)" = "1075613780 21897" ]

# On the bright portrait, white on top has to leave less than a third of the error of black alone.
[ "$(wc -c < bright_picture.pgm)" -eq 160015 ]
[ "$(wc -c < bright_preview.pgm)" -eq 160015 ]
tr -d ,. < printed.txt | awk '
  /black alone/ { alone = $NF }
  /^With white on top/ { both = $NF }
  END { exit !(both > 0 && both * 3 < alone) }'

# The mean shade of the 6 by 6 cells around a column and row of the bright preview.
shade_near() {
  for row in $(seq $(($2 - 3)) $(($2 + 2))); do
    od -An -v -tu1 -j $((15 + 400 * row + $1 - 3)) -N 6 bright_preview.pgm
  done | awk '{ for (i = 1; i <= NF; i++) total += $i } END { print int(total / 36) }'
}

# The two eyes and the mouth are dark, against light cheeks and a light chin.
[ "$(shade_near 164 187)" -lt 100 ]
[ "$(shade_near 236 187)" -lt 100 ]
[ "$(shade_near 200 280)" -lt 100 ]
[ "$(shade_near 150 230)" -gt 180 ]
[ "$(shade_near 250 230)" -gt 180 ]
[ "$(shade_near 200 305)" -gt 180 ]
