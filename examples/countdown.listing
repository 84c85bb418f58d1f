 2:2 →  read number
        loop {
 2:4 →    duplicate
 2:7 →    if pop = 0 { break }
 3:7 →    duplicate
 3:8 →    print number
 3:9 →    push 1
3:10 →    subtract
        }
1:15 ←  push "!oG"
1:10 ←  print character
 1:9 ←  print character
 1:8 ←  print character
 1:7 ←  stop

Map: 7 unused symbols  (X unused, . used, ~ only skipped)
  12345678901234567890123456
1 .     ..........  XXXX XXX   v     @,,,"Go!"<  lift off
2 ................             >&>:#v_        ^
3   .  ......~.                  ^  >:.1-#9v
4   ...........                  ^         <
