import ./samples { program_of }
import ./tracing

fn map_of(drawing: Str) -> Text { draw_map(tracing.follow(program_of(drawing))) }

test "the map marks used, skipped and unused cells" {
  expect map_of("1#2v  a café\n\n@ .|\n   @").lines() == [
    "Map: 7 unused symbols  (X unused, . used, ~ only skipped)",
    "  123456789012",
    "1 ..~.  X XXXX   1#2v  a café",
    "2    .",
    "3 X X.           @ .|",
    "4    .              @",
  ]
}

test "a cell that one path skips and another runs is used" {
  expect map_of("?1@2").lines()[2] == "1 ...X   ?1@2"
}

test "quoted symbols are used" {
  expect map_of("\"v@\"@1").lines()[2] == "1 .....X   \"v@\"@1"
}

test "a wide grid isn't shown beside its map" {
  expect map_of("@" + "1".repeat(35)).lines()[2].ends_with("X   @" + "1".repeat(35))
  expect map_of("@" + "1".repeat(36)).lines()[2] == "1 ." + "X".repeat(36)
}

test "row numbers line up" {
  lines = map_of("@" + "\n".repeat(10)).lines()
  expect lines[1] == "   1" and lines[2] == " 1 .   @" and lines[11] == "10"
}
