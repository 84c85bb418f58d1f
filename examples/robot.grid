→ →CpW f↓
  ↑     ←
     t
     \'Done'■
