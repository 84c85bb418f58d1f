2:4 →  choice := toss a coin
       if choice = north {
1:5 →    cheer
1:6 →    stop: off the edge
       }
3:4 ↓  groan
4:4 ↓  stop: off the edge

Map: 0 unused symbols  (X unused, . used, ~ only skipped)
  12345
1    ..      /*
2  ...     $ ?
3    .       *
