// Draws the map. A square is two columns wide, so that it looks square.
import extra/tui { Color, Frame, Run, Style }
import ./grid { Direction, Grid, Pose, Slant, Spot }
import ./town { Tile }

pub const columns = grid.width * 2

const gaze_color = Color.numbered(220)

pub table arrow(direction: Direction) -> Str {
  :north => "↑"
  :east  => "→"
  :south => "↓"
  :west  => "←"
}

// These are the box-drawing diagonals, which reach the corners of a cell.
table stroke(slant: Slant) -> Str {
  :rising  => "\u{2571}"
  :falling => "\u{2572}"
}

fn glyph(text: Str, color: u8, background: u8, bold: Bool = false) -> Run {
  Run { text, style: Style { color: :numbered(color), background: :numbered(background), bold } }
}

pub fn tile_glyph(tile: Tile) -> Run {
  match tile {
    :street => glyph("· ", 241, 237)
    :puddle(slant) => glyph("{stroke(slant)}~", 153, 25, bold: true)
    :wall => glyph("██", 137, 137)
    :window(slant) => glyph("{stroke(slant)} ", 231, 30, bold: true)
    :door => glyph("∩ ", 223, 238)
    :floor => glyph("  ", 241, 238)
    :mat => glyph("░░", 210, 88)
    :counter => glyph("══", 179, 238)
    :home => glyph("⌂ ", 157, 22, bold: true)
    :tree => glyph("♣♣", 71, 237)
    :pond => glyph("≈≈", 67, 237)
    :belfry => glyph("Ω ", 16, 137, bold: true)
    :kennel => glyph("d ", 16, 137, bold: true)
    :cuckoo_clock => glyph("♪ ", 16, 137, bold: true)
  }
}

pub fn basilisk_glyph(facing: Direction) -> Run { glyph("@{arrow(facing)}", 16, 118, bold: true) }

pub fn draw(edit frame: Frame, tiles: Grid<Tile>, basilisk: Pose, gaze: [Pose]) {
  var glyphs = Grid.new(spot => tile_glyph(tiles.at(spot)))
  for ray in gaze {
    is_bent = tiles.at(ray.at).optic() is :reflecting(_)
    glyphs.set(ray.at, under_gaze(glyphs.at(ray.at), ray.at, gaze, is_bent))
  }

  glyphs.set(basilisk.at, basilisk_glyph(basilisk.facing))
  for spot in grid.spots { frame.put_row(spot.x * 2, spot.y, [glyphs.at(spot)]) }
}

// Her gaze is a line across open ground, and gilds whatever bends it.
fn under_gaze(below: Run, spot: Spot, gaze: [Pose], is_bent: Bool) -> Run {
  style = Style { ..below.style, color: gaze_color }
  if is_bent { return Run { text: below.text, style } }

  goes_across = gaze.any(ray => ray.at == spot and ray.facing.dx != 0)
  goes_along = gaze.any(ray => ray.at == spot and ray.facing.dy != 0)
  Run { text: if not goes_across { "│ " } else if goes_along { "┼─" } else { "──" }, style }
}
