// The ways that the pointer can head, and the ways that a symbol can send it on.

pub table Direction | arrow: Str | row_step: Int | column_step: Int {
  north             | "↑"        | -1            | 0
  east              | "→"        | 0             | 1
  south             | "↓"        | 1             | 0
  west              | "←"        | 0             | -1
}

pub table Mirror | shape: Str {
  rising         | "/"
  falling        | "\\"
  upright        | "|"
  flat           | "-"
}

// `left`, `right` and `back` are as the pointer sees them. `skip` jumps over the cell ahead.
pub type Move = face(Direction) | ahead | left | right | back | skip | bounce(Mirror)

// The moves that a legend can name.
pub table Way | move: Move {
  north       | :face(:north)
  east        | :face(:east)
  south       | :face(:south)
  west        | :face(:west)
  left        | :left
  right       | :right
  back        | :back
  ahead       | :ahead
  skip        | :skip
}

pub spec fn are_different(ways: [Way]) -> Bool {
  every later, way in ways {
    every earlier in 0..later { ways[earlier] != way }
  }
}

table right_of(heading: Direction) -> Direction {
  :north => :east
  :east  => :south
  :south => :west
  :west  => :north
}

fn opposite(heading: Direction) -> Direction { right_of(right_of(heading)) }

fn left_of(heading: Direction) -> Direction { right_of(opposite(heading)) }

table reflected(mirror: Mirror, heading: Direction) -> Direction {
  :rising           | :north or :south => right_of(heading)
  :rising           | :east or :west   => left_of(heading)
  :falling          | :north or :south => left_of(heading)
  :falling          | :east or :west   => right_of(heading)
  :upright          | :east or :west   => opposite(heading)
  :flat             | :north or :south => opposite(heading)
  :upright or :flat | _                => heading
}

// What each move does to the pointer's velocity. It's geometry, and uses none of the turns above.
pub spec fn Move.sends(self, from: Direction, to: Direction) -> Bool {
  (down, across) = (from.row_step, from.column_step)
  velocity = (to.row_step, to.column_step)
  match self {
    :face(direction) => to == direction
    :ahead | :skip => to == from
    :left => velocity == (-across, down)
    :right => velocity == (across, -down)
    :back => velocity == (-down, -across)
    :bounce(:rising) => velocity == (-across, -down)
    :bounce(:falling) => velocity == (across, down)
    :bounce(:upright) => velocity == (down, -across)
    :bounce(:flat) => velocity == (-down, across)
  }
}

pub fn Move.heading_after(self, heading: Direction) -> Direction {
  claim every to: Direction { @sends(heading, to) == (to == result) }

  match self {
    :face(direction) => direction
    :ahead | :skip => heading
    :left => left_of(heading)
    :right => right_of(heading)
    :back => opposite(heading)
    :bounce(mirror) => reflected(mirror, heading)
  }
}
