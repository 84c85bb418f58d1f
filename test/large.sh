#!/bin/sh
# Translates grids that are very long, very deep and very tangled with the built program, $PROGRAM.
set -eu

repeat() { awk -v text="$1" -v count="$2" 'BEGIN { while (count--) printf "%s", text }'; }

expect_lines() {
  found=$(grep -cF -- "$2" out) || true
  [ "$found" = "$1" ] || { echo "expected $1 lines with '$2', but got $found"; exit 1; }
}

{ repeat 1 1000000; echo @; } | "$PROGRAM" > out
expect_lines 1000000 'push 1'

# Each test can jump past the next, so the blocks nest about as deep as the row is long.
{ repeat '?' 100000; echo @@; } | "$PROGRAM" > out
expect_lines 100000 'pop = 0'
expect_lines 1 'Map: 0 unused'

# Each test can send the pointer back to the one before, so the loops nest 2,000 deep.
printf '> go east\nU test ahead back lucky\n@ stop\n' > bounce.legend
{ printf '>'; repeat U 2000; echo @; } | "$PROGRAM" --legend bounce.legend > out
expect_lines 3999 lucky

# Each test can send the pointer down to an undefined symbol, and none of the warnings is dropped.
printf 'T test ahead south lucky\n' > comb.legend
{ repeat T 50000; echo; repeat é 50000; echo; } > comb.grid
code=0
"$PROGRAM" comb.grid --legend comb.legend > out 2> err || code=$?
[ "$code" = 1 ]
seq 50000 | sed "s/.*/untangle: 2:&: the legend doesn't define é (U+00E9)/" | cmp - err

# A 150 by 150 tangle of tests and mirrors, whose loops have many entries.
awk 'BEGIN {
  state = 1
  for (row = 0; row < 150; row++) {
    for (column = 0; column < 150; column++) {
      state = state * 16807 % 2147483647
      printf "%s", row == 0 && column < 4 ? "?" : substr("/\\_|???1", state % 8 + 1, 1)
    }
    print ""
  }
}' | "$PROGRAM" > out
[ "$(grep -c 'entry := ' out)" -gt 10000 ]
[ -z "$(grep -oE '^ *[0-9]+:[0-9]+ [^ ]+' out | sort | uniq -d)" ]

# One long row among many short ones is a small file, however large its rectangle is. It's quick
# whether the pointer stops at once, runs along the row, or goes down through the short ones and
# over them.
for first in @ 1 v '|' '"'; do
  for short_row in '' ' x' '#'; do
    { printf %s "$first"; repeat 1 300000; echo; repeat "$short_row\n" 300000; } > sparse.grid
    timeout 30 "$PROGRAM" sparse.grid > out || { echo "'$first' over '$short_row': $?"; exit 1; }
    expect_lines 1 'Map: '
  done
done

{ printf @; repeat x 300000; repeat '\n' 300000; } > sparse.grid
timeout 30 "$PROGRAM" sparse.grid > out
expect_lines 1 'Map: 300,000 unused'

# The start is the last of many short rows, and the pointer goes up through them all.
printf 'edges stop\nS start north\n" quote say\n? choose north,south,skip,ahead toss\n' \
  > edge.legend
{ printf '  '; repeat x 300000; repeat '\n' 300000; echo ' S'; } > sparse.grid
timeout 30 "$PROGRAM" sparse.grid --legend edge.legend > out
expect_lines 1 '0:2 ↑  stop: off the edge'

{ printf '"'; repeat x 1000000; echo; } | "$PROGRAM" --legend edge.legend > out
expect_lines 1 '1:1000002 →  stop: off the edge'

# Each choice can leave above or below, and the last two share the place at the end of the row.
{ repeat '?' 100000; echo; } | "$PROGRAM" --legend edge.legend > out
expect_lines 100000 'choice := toss'
expect_lines 300000 'choice = '
expect_lines 200001 'stop: off the edge'
expect_lines 1 'Map: 0 unused'

# Each é is reached from above and from below, and means something only for another heading.
printf 'T choose ahead,south,north toss\né heading east stop\n' > heading.legend
{ repeat T 50000; echo; repeat é 50000; echo; } > comb.grid
code=0
"$PROGRAM" comb.grid --legend heading.legend > out 2> err || code=$?
[ "$code" = 1 ]
seq 50000 | sed "s/.*/untangle: 2:&: the legend doesn't define é (U+00E9) heading north or south/" \
  | cmp - err

# A remark fills a long row, and another ends each of many short rows. The pointer goes down the
# first column or along the long remark.
printf 'remarks ;\nv go south\n; go ahead\nx go ahead\n' > remarks.legend
for first in v x; do
  { printf '%s;' "$first"; repeat x 1000000; echo; repeat ' x;x;\n' 300000; } > sparse.grid
  timeout 30 "$PROGRAM" sparse.grid --legend remarks.legend > out 2> "$first.err"
  expect_lines 1 'Map: 300,000 unused'
  expect_lines 300001 X  # The map's first line has one too.
done

[ ! -s v.err ]
echo 'untangle: 1:3: a path runs into a remark' | cmp - x.err

# The pointer goes up through a remark on each of many rows, and each gets its warning, in order.
printf 'remarks ;\nedges stop\nS start north\nx go ahead\n' > upward.legend
{ repeat ';x\n' 300000; echo ' S'; } > sparse.grid
timeout 30 "$PROGRAM" sparse.grid --legend upward.legend > out 2> err
seq 300000 | sed 's/.*/untangle: &:2: a path runs into a remark/' | cmp - err
