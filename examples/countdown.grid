v     @,,,"Go!"<  lift off
>&>:#v_        ^
  ^  >:.1-#9v
  ^         <
