// The dancer's pose, and where that puts each sequin panel.
import ./geometry { Bearing, Dot, Tile, turned }

pub table Part | title: Str {
  cape         | "cape"
  left_arm     | "left arm"
  right_arm    | "right arm"
}

// Angles are clockwise from the way that she faces. A panel is worn `reach` dots out from her at
// `worn_at`, and its mirror points at `angle`.
table Panel   | part: Part | worn_at: Int | reach: Int | angle: Int {
  right_wrist | :right_arm | 102          | 8          | 135
  right_elbow | :right_arm | 118          | 6          | 150
  cape_right  | :cape      | 145          | 4          | 165
  cape_middle | :cape      | 180          | 4          | 180
  cape_left   | :cape      | 215          | 4          | 195
  left_elbow  | :left_arm  | 242          | 6          | 210
  left_wrist  | :left_arm  | 258          | 8          | 225
}

// A terminal can't tell when a key is let go, so a spin goes on until it's changed.
pub table Spin     | degrees_per_tick: Int {
  counterclockwise | -2
  still            | 0
  clockwise        | 2
}

pub data Pose {
  facing: Bearing,
  spin: Spin = :still,
  is_left_open: Bool = false,
  is_right_open: Bool = false,
}

// A panel as it's placed in the street.
pub data Mirror { part: Part, at: Dot, facing: Bearing }

pub fn Pose.tick(edit self) { @facing = turned(@facing, @spin.degrees_per_tick) }

// The cape is always out, but an arm's panels are folded away until it opens.
pub fn Pose.shows(self, part: Part) -> Bool {
  match part {
    :cape => true
    :left_arm => @is_left_open
    :right_arm => @is_right_open
  }
}

pub fn Pose.mirrors(self, standing_on: Tile) -> List<Mirror> {
  Panel.all.filter(panel => @shows(panel.part)).map(panel => Mirror {
    part: panel.part,
    at: standing_on.center().toward(turned(@facing, panel.worn_at), panel.reach),
    facing: turned(@facing, panel.angle),
  })
}
