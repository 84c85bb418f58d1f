#!/bin/sh
# Has the built program, $PROGRAM, warn of every symbol outside ASCII, and checks how each is named.
set -eu

# Each T can send the pointer down to one of the symbols.
printf 'T test ahead south lucky\n' > comb.legend

LC_ALL=C awk '
  function utf8(code,    text, lead, room) {
    lead = 128
    for (room = 64; code >= room; room /= 2) {
      text = sprintf("%c", 128 + code % 64) text
      code = int(code / 64)
      lead += room
    }
    return sprintf("%c", lead + code) text
  }

  BEGIN {
    surrogates = "D[89A-F].."
    blanks = "00A0|1680|200[0-9A]|202F|205F|3000"
    refused = "00[89].|061C|200[EF]|202[89A-E]|206[6-9]"
    left_out = "^(" surrogates "|" blanks "|" refused ")$"
    for (code = 128; code < 1114112; code++) {
      name = sprintf("%04X", code)
      if (name ~ left_out) continue
      printf "T" > "top"
      printf "%s", utf8(code) > "bottom"
      printf "untangle: 2:%d: the legend doesn\047t define %s (U+%s)\n", ++column, utf8(code), name
    }
  }' > expected

code=0
{ cat top; echo; cat bottom; } | "$PROGRAM" --legend comb.legend > out 2> err || code=$?
cmp expected err || { diff expected err | tail -n 3; exit 1; }
[ "$code" = 1 ]
