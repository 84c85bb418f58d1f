        loop {
 1:4 →    if coin here {
 1:5 →      pick up coin
          }
 1:6 →    if wall ahead { break }
 1:8 →    step forward
        }
 3:6 ↓  turn around
 4:7 →  say 'Done'
4:13 →  stop

Map: 0 unused symbols  (X unused, . used, ~ only skipped)
  1234567890123
1 .........       → →CpW f↓
2   .......         ↑     ←
3      .               t
4      ........        \'Done'■
