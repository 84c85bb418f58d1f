import ./legend
import ./samples { program_of }
import ./tracing

fn map_for(traced: Trace) -> Text { draw_map(traced, remarks.first_columns(traced)) }

fn map_of(drawing: Str) -> Text { map_for(tracing.follow(program_of(drawing))) }

test "the map marks used, skipped and unused cells" {
  expect map_of("1#2v  a café\n\n@ .|\n   @").lines() == [
    "Map: 7 unused symbols  (X unused, . used, ~ only skipped)",
    "  123456789012",
    "1 ..~.  X XXXX   1#2v  a café",
    "2    .",
    "3 X X.           @ .|",
    "4    .              @",
  ]
}

test "a cell that one path skips and another runs is used" {
  expect map_of("?1@2").lines()[2] == "1 ...X   ?1@2"
}

test "quoted symbols are used" {
  expect map_of("\"v@\"@1").lines()[2] == "1 .....X   \"v@\"@1"
}

test "a wide grid isn't shown beside its map" {
  expect map_of("@" + "1".repeat(35)).lines()[2].ends_with("X   @" + "1".repeat(35))
  expect map_of("@" + "1".repeat(36)).lines()[2] == "1 ." + "X".repeat(36)
}

test "row numbers line up" {
  lines = map_of("@" + "\n".repeat(10)).lines()
  expect lines[1] == "   1" and lines[2] == " 1 .   @" and lines[11] == "10"
}

// Each row's marks, when a ; begins a remark. These drawings have fewer than ten rows.
fn marks_with_remarks(drawing: Str) -> List<Text> {
  traced = tracing.follow(program_of(drawing, legend.default_text + "remarks ;\n; do ring"))
  width = traced.program.grid.width
  map_for(traced).lines()[2..].map(line => "{line.pad_end(80)[2..2 + width].trim_end()}")
}

test marks_with_remarks {
  "@1;2;3"          => [".X"]
  "@;1\n234\n;5\n6" => [".", "XXX", "", "X"]
  "@ \"a;b\" 1"     => [". XX"]
}

test "a path is shown even where it runs through a remark" {
  expect marks_with_remarks(";1 #2@3") == ["....~."]
  expect marks_with_remarks("#;@1") == [".~."]
  expect marks_with_remarks(";\"ab\"@1") == ["......"]
  expect marks_with_remarks("  v\n;1#2\n1;34\n  @") == ["...", "  .", "X ~", "  ."]
}

test "a symbol that's read inside quotes begins no remark, whichever way its text runs" {
  expect marks_with_remarks("\"a;b\"@1") == ["......X"]
  expect marks_with_remarks("\";;\"@1;2") == [".....X"]
  expect marks_with_remarks("<1@\";\"") == [".X...."]
  expect marks_with_remarks("v\n\"\n;1;2\n\"\n@") == [".", ".", ".X", ".", "."]
}
