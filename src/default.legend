// Each line has a symbol and its meaning. A blank always does nothing.
//
//   go MOVE                   MOVE is north, east, south, west, left, right, back, ahead or skip
//   mirror SHAPE              SHAPE is / \ | or -
//   skip                      jumps over the next cell
//   test MOVE MOVE CONDITION  makes the first move if the condition holds, and else the second
//   choose MOVE,MOVE WORDS    makes one of two or more different moves, listed as choice := WORDS
//   quote WORDS               begins text that ends at the same symbol, listed after WORDS
//   do WORDS                  any other action, listed as WORDS
//   stop                      ends the program
//   start DIRECTION           the pointer begins on the first start symbol, heading this way
//   heading DIRECTION REST    REST is any meaning but start, for a pointer that arrives this way
//
// DIRECTION is north, east, south or west. A symbol may have one plain line, and one for each
// heading, which overrides the plain one. Where no line applies, the symbol is undefined.
//
// The first start symbol is found in reading order, even between quotes, and crossing one does
// nothing. If the grid has none, the pointer begins at the top left, heading east.
//
// One line, anywhere, may say what happens at the edges of the grid.
//
//   edges wrap                opposite edges are joined, which is the default
//   edges stop                leaving the grid ends the program
//
// One line, anywhere, may name the symbol that begins a remark. This legend has none.
//
//   remarks ;                 a remark runs from a row's first ; to the end of that row
//
// A remark is left blank on the map, and isn't counted as unused. It's still part of the grid, so a
// path that runs into its prose is listed and marked as usual, with a warning. The symbol may have
// lines of its own. It begins no remark where a path reads it inside quotes.

>  go east
<  go west
^  go north
v  go south
/  mirror /
\  mirror \
#  skip
_  test east west pop = 0
|  test south north pop = 0
?  test skip ahead pop = 0
"  quote push
@  stop

0  do push 0
1  do push 1
2  do push 2
3  do push 3
4  do push 4
5  do push 5
6  do push 6
7  do push 7
8  do push 8
9  do push 9
+  do add
-  do subtract
*  do multiply
%  do remainder
=  do equal
`  do greater
!  do invert
:  do duplicate
s  do swap
$  do discard
.  do print number
,  do print character
&  do read number
~  do read character
