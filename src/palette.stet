// The game's colors. Without them, walls, shadows, faces, booths and ribbons still have their own
// glyphs, but the three parts' beams and panels look alike.
import extra/tui { Color }
import ./contest { Medal }
import ./costume { Part }

pub const night: Color = :rgb(20, 18, 32)
pub const paper: Color = :rgb(236, 230, 218)
pub const faint: Color = :rgb(142, 138, 160)
pub const gold: Color = :rgb(255, 222, 89)
pub const dancer: Color = :rgb(214, 40, 140)
pub const delight: Color = :rgb(110, 220, 130)
pub const pain: Color = :rgb(255, 128, 84)
pub const uniform: Color = :rgb(44, 92, 214)
pub const groove: Color = :rgb(130, 170, 255)
pub const alarm: Color = :rgb(226, 32, 44)
pub const judge: Color = :rgb(136, 36, 240)
pub const other_judge: Color = :rgb(66, 48, 92)

pub const sunny_road: Color = :rgb(84, 78, 76)
pub const sunny_sidewalk: Color = :rgb(130, 123, 110)
pub const sunny_lawn: Color = :rgb(72, 116, 62)
pub const shady_road: Color = :rgb(28, 30, 48)
pub const shady_sidewalk: Color = :rgb(48, 48, 70)
pub const shady_lawn: Color = :rgb(34, 66, 58)
pub const road_paint: Color = :rgb(168, 162, 150)
pub const shade_texture: Color = :rgb(84, 86, 112)
pub const leaves: Color = :rgb(116, 164, 88)

// A taller building has a paler roof.
pub fn roof(floors: Int) -> Color {
  :rgb(u8(104 + 9 * floors), u8(26 + 6 * floors), u8(20 + 3 * floors))
}

pub fn roof_tiles(floors: Int) -> Color { roof(floors - 3) }

// Each part's beams have their own color, so the player can see which arm to close.
pub table sequins(part: Part) -> Color {
  :cape      => gold
  :left_arm  => :rgb(255, 150, 220)
  :right_arm => :rgb(120, 236, 255)
}

pub table metal(medal: Medal) -> Color {
  :bronze => :rgb(214, 140, 72)
  :silver => :rgb(200, 208, 220)
  :gold   => gold
}

// Mixes `percent` of `tint` into `base`.
pub fn tinted(base: Color, tint: Color, percent: Int) -> Color {
  (:rgb(red, green, blue), :rgb(tint_red, tint_green, tint_blue)) =
    (base, tint) else panic("every color in the palette is RGB")
  :rgb(mix(red, tint_red, percent), mix(green, tint_green, percent), mix(blue, tint_blue, percent))
}

fn mix(from: Int, to: Int, percent: Int) -> u8 { u8(from + (to - from) * percent / 100) }
