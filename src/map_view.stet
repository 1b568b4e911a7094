// Draws the map. A square is two columns wide, so that it looks square.
import extra/tui { Color, Frame, Run, Style }
import ./grid { Direction, Grid, Pose, Slant, Spot }
import ./memory { Memory, Shape }
import ./shops { Shop }
import ./town { Tile }

pub const columns = grid.width * 2

const gaze_color = Color.numbered(220)

pub table arrow(direction: Direction) -> Str {
  :north => "↑"
  :east  => "→"
  :south => "↓"
  :west  => "←"
}

// These are the box-drawing diagonals, which reach the corners of a cell.
table stroke(slant: Slant) -> Str {
  :rising  => "\u{2571}"
  :falling => "\u{2572}"
}

fn glyph(text: Str, color: u8, background: u8, bold: Bool = false) -> Run {
  Run { text, style: Style { color: :numbered(color), background: :numbered(background), bold } }
}

pub fn tile_glyph(tile: Tile) -> Run {
  match tile {
    :street => glyph("· ", 241, 237)
    :puddle(slant) => glyph("{stroke(slant)}~", 153, 25, bold: true)
    :wall => glyph("██", 137, 137)
    :window(slant) => glyph("{stroke(slant)} ", 231, 30, bold: true)
    :door => glyph("∩ ", 223, 238)
    :floor => glyph("  ", 241, 238)
    :mat => glyph("░░", 210, 88)
    :counter => glyph("══", 179, 238)
    :home => glyph("⌂ ", 157, 22, bold: true)
    :tree => glyph("♣♣", 71, 237)
    :pond => glyph("≈≈", 67, 237)
    :belfry => glyph("Ω ", 16, 137, bold: true)
    :kennel => glyph("d ", 16, 137, bold: true)
    :cuckoo_clock => glyph("♪ ", 16, 137, bold: true)
  }
}

pub fn figure_glyph(initial: Char, shape: Shape) -> Run {
  match shape {
    :person(facing) => glyph("{initial}{arrow(facing)}", 16, 224, bold: true)
    :statue => glyph("{initial}▒", 231, 244, bold: true)
    :mirror(slant) => glyph("{stroke(slant)}*", 231, 127, bold: true)
  }
}

pub fn basilisk_glyph(facing: Direction, has_eyes_open: Bool) -> Run {
  glyph("@{arrow(facing)}", 16, if has_eyes_open { 118 } else { 147 }, bold: true)
}

// `gaze` is empty while her eyes are shut.
pub fn draw(edit frame: Frame, memory: Memory, basilisk: Pose, gaze: [Pose]) {
  var glyphs = Grid.new(spot => ground_glyph(memory, spot))
  for figure in memory.figures {
    glyphs.set(figure.at, figure_glyph(figure.initial, figure.shape))
  }

  for i in 1..gaze.size {
    at = gaze[i].at
    glyphs.set(at, under_gaze(glyphs.at(at), at, gaze, gaze[i].facing != gaze[i - 1].facing))
  }

  for spot in grid.spots {
    seen = glyphs.at(spot)
    put(edit frame, spot, if memory.in_view.at(spot) { seen } else { faded(seen) })
  }

  put(edit frame, basilisk.at, basilisk_glyph(basilisk.facing, not gaze.is_empty()))
}

fn put(edit frame: Frame, spot: Spot, run: Run) {
  frame.put(spot.x * 2, spot.y, run.text, run.style)
}

fn ground_glyph(memory: Memory, spot: Spot) -> Run {
  tile = memory.tiles.at(spot) else return glyph("  ", 16, 16)
  for shop in Shop.all {
    start = (spot.x - shop.sign_at.x) * 2
    if spot.y == shop.sign_at.y and shop.sign.slice(start, start + 2) is some(letters) {
      return glyph(letters, 16, 137, bold: true)
    }
  }

  tile_glyph(tile)
}

// What she only remembers has lost its color.
fn faded(run: Run) -> Run {
  is_solid = run.style.color == run.style.background
  glyph(run.text, if is_solid { 238 } else if run.style.bold { 248 } else { 240 }, 16)
}

// Her gaze is a line across open ground, and gilds whatever bends it.
fn under_gaze(below: Run, spot: Spot, gaze: [Pose], is_bent: Bool) -> Run {
  style = Style { ..below.style, color: gaze_color }
  if is_bent { return Run { text: below.text, style } }

  goes_across = gaze.any(ray => ray.at == spot and ray.facing.dx != 0)
  goes_along = gaze.any(ray => ray.at == spot and ray.facing.dy != 0)
  Run { text: if not goes_across { "│ " } else if goes_along { "┼─" } else { "──" }, style }
}
