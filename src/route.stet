// The parade's way through the city. A place on it is a step, which counts tiles from the start.
import ./city { block_length }
import ./geometry { Tile }

// dx and dy are the change in x and y at each step.
pub table Heading | dx: Int | dy: Int | arrow: Str {
  north           | 0       | -1      | "↑"
  east            | 1       | 0       | "→"
  south           | 0       | 1       | "↓"
  west            | -1      | 0       | "←"
}

// The blocks in the order that they're marched. x and y are the crossing where each begins.
pub table Block | title: Str     | x: Int | y: Int | heading: Heading {
  station       | "Station Row"  | 0      | 2      | :east
  market        | "Market Ave"   | 1      | 2      | :east
  chapel        | "Chapel St"    | 2      | 2      | :north
  bakers        | "Bakers Lane"  | 2      | 1      | :west
  linden        | "Linden Hill"  | 1      | 1      | :north
  grand         | "Grand Ave"    | 1      | 0      | :east
  opera         | "Opera Place"  | 2      | 0      | :east
  harbor        | "Harbor St"    | 3      | 0      | :south
  pier          | "Pier Gardens" | 3      | 1      | :south
}

pub const last_step = Block.all.size * block_length

// How many tiles a marcher is to the right of the center line.
pub type Lane = Int where -2 <= it <= 2

// Marchers begin to wheel this many steps before a corner, and finish as many after it.
const wheeling_steps = 4

// The route carries straight on before its start, where the band lines up, and after its end.
pub fn block_at(step: Int) -> Block {
  Block.all[step.floor_div(block_length).clamp(0, Block.all.size - 1)]
}

pub fn center_line(step: Int) -> Tile {
  block = block_at(step)
  along = step - Int(block) * block_length
  Tile {
    x: block.x * block_length + along * block.heading.dx,
    y: block.y * block_length + along * block.heading.dy,
  }
}

// Returns where a marcher stands. Everyone keeps to their lane around a corner, by taking short
// steps on the inside and long ones on the outside.
pub fn place(step: Int, lane: Lane) -> Tile {
  center = center_line(step)
  (behind, ahead) = (center_line(step - wheeling_steps), center_line(step + wheeling_steps))
  Tile {
    x: center.x - sideways(lane, ahead.y - behind.y),
    y: center.y + sideways(lane, ahead.x - behind.x),
  }
}

// A lane's offset along one axis, given how far the route runs along the other.
fn sideways(lane: Lane, run: Int) -> Int {
  lane * run.clamp(-wheeling_steps, wheeling_steps) / wheeling_steps
}
