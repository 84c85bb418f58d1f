// The headings that a pointer leaves with, when it comes in heading north, east, south and west.
fn arrows_after(move: Move) -> Text {
  Direction.all.map(heading => move.heading_after(heading).arrow).join("")
}

test "an arrow sets the heading, and a turn is as the pointer sees it" {
  expect arrows_after(:face(:west)) == "←←←←"
  expect arrows_after(:ahead) == "↑→↓←"
  expect arrows_after(:skip) == "↑→↓←"
  expect arrows_after(:left) == "←↑→↓"
  expect arrows_after(:right) == "→↓←↑"
  expect arrows_after(:back) == "↓←↑→"
}

test "a mirror bounces the pointer, unless it runs along it" {
  expect arrows_after(:bounce(:rising)) == "→↑←↓"
  expect arrows_after(:bounce(:falling)) == "←↓→↑"
  expect arrows_after(:bounce(:upright)) == "↑←↓→"
  expect arrows_after(:bounce(:flat)) == "↓→↑←"
}

test "a path through a mirror can be run backward" {
  mirror = each(Mirror.all)
  heading = each(Direction.all)
  expect reflected(mirror, opposite(reflected(mirror, heading))) == opposite(heading)
}
