// A robot that fetches coins.
→  go east
←  go west
↑  go north
↓  go south
/  mirror /
\  mirror \
W  test right ahead wall ahead
C  test ahead skip coin here
f  do step forward
t  do turn around
p  do pick up coin
'  quote say
■  stop
