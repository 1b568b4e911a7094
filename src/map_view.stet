// Draws the map. A square is two columns wide, so that it looks square.
import extra/tui { Color, Frame, Run, Style }
import ./day { Day }
import ./grid { Direction, Grid, Pose, Slant, Spot }
import ./memory { Memory, Shape }
import ./shops { Shop }
import ./town { Tile }

pub const columns = grid.width * 2

pub table arrow(direction: Direction) -> Str {
  :north => "↑"
  :east  => "→"
  :south => "↓"
  :west  => "←"
}

// These are the box-drawing diagonals, which reach the corners of a cell.
table stroke(slant: Slant) -> Str {
  :rising  => "\u{2571}"
  :falling => "\u{2572}"
}

// A terminal's numbered colors, for what's in view and for what she only remembers.
table Paint | lit: u8 | faded: u8 {
  black     | 16      | 16
  ink       | 16      | 248
  white     | 231     | 248
  cobble    | 237     | 233
  mortar    | 248     | 238
  brick     | 137     | 238
  wood      | 179     | 94
  carpet    | 88      | 52
  leaf      | 71      | 22
  lawn      | 28      | 22
  glass     | 31      | 23
  water     | 26      | 17
  petal     | 211     | 95
  skin      | 224     | 235
  stone     | 244     | 235
  frame     | 127     | 53
  gold      | 220     | 220
  scales    | 118     | 118
  eyelid    | 147     | 147
  flag      | 201     | 165
  flag_ink  | 16      | 231
}

// How one square is drawn.
pub type Glyph { text: Text, color: Paint, background: Paint }

fn Glyph.new(text: Str, color: Paint, background: Paint) -> Glyph {
  Glyph { text, color, background }
}

pub fn Glyph.run(self, is_lit: Bool = true) -> Run {
  // A flag is in reverse video, with its paints swapped to match, so that it shows with no colors.
  reverse = @background is :flag
  (color, background) = if reverse { (@background, @color) } else { (@color, @background) }
  style = Style {
    color: color.shade(is_lit),
    background: background.shade(is_lit),
    bold: is_lit,  // With no colors, this is all that tells sight from memory.
    reverse,
  }

  Run { text: @text, style }
}

fn Paint.shade(self, is_lit: Bool) -> Color {
  :numbered(if is_lit { @lit } else { @faded })
}

pub fn unseen_glyph() -> Glyph { Glyph("  ", :black, :black) }

pub fn tile_glyph(tile: Tile) -> Glyph {
  match tile {
    :street => Glyph("· ", :mortar, :cobble)
    :puddle(slant) => Glyph("{stroke(slant)}~", :white, :water)
    :wall => Glyph("██", :brick, :brick)
    :window(slant) => Glyph("{stroke(slant)} ", :white, :glass)
    :door => Glyph("∩ ", :white, :cobble)
    :floor => Glyph(", ", :mortar, :cobble)
    :mat => Glyph("░░", :wood, :carpet)
    :counter => Glyph("══", :wood, :cobble)
    :home => Glyph("⌂ ", :white, :lawn)
    :tree => Glyph("♣♣", :leaf, :cobble)
    :flowers => Glyph("\"\"", :petal, :cobble)
    :belfry => Glyph("Ω ", :ink, :brick)
    :kennel => Glyph("d ", :ink, :brick)
    :cuckoo_clock => Glyph("♪ ", :ink, :brick)
  }
}

pub fn figure_glyph(initial: Char, shape: Shape) -> Glyph {
  match shape {
    :person(facing) => Glyph("{initial}{arrow(facing)}", :ink, :skin)
    :statue => Glyph("{initial}▒", :white, :stone)
    :mirror(slant) => Glyph("{stroke(slant)}*", :white, :frame)
  }
}

pub fn basilisk_glyph(facing: Direction, has_eyes_open: Bool) -> Glyph {
  Glyph("@{arrow(facing)}", :ink, if has_eyes_open { :scales } else { :eyelid })
}

// A flag lights up a square and fills its blanks, so it neither hides anything nor adds to it.
pub fn flagged(below: Glyph) -> Glyph {
  Glyph(below.text.replace(" ", "!"), if below.color is :gold { :gold } else { :flag_ink }, :flag)
}

pub fn draw(edit frame: Frame, today: Day) {
  memory = today.memory
  var glyphs = Grid.new(spot => ground_glyph(memory, spot))
  for figure in memory.figures {
    glyphs.set(figure.at, figure_glyph(figure.initial, figure.shape))
  }

  gaze = today.gaze()
  for i in 1..gaze.size {
    at = gaze[i].at
    glyphs.set(at, under_gaze(glyphs.at(at), at, gaze, gaze[i].facing != gaze[i - 1].facing))
  }

  for at in today.flags { glyphs.set(at, flagged(glyphs.at(at))) }

  for spot in grid.spots {
    put(edit frame, spot, glyphs.at(spot).run(memory.in_view.at(spot)))
  }

  hers = today.basilisk
  put(edit frame, hers.at, basilisk_glyph(hers.facing, today.has_eyes_open).run())
}

fn put(edit frame: Frame, spot: Spot, run: Run) {
  frame.put(spot.x * 2, spot.y, run.text, run.style)
}

fn ground_glyph(memory: Memory, spot: Spot) -> Glyph {
  tile = memory.tiles.at(spot) else return unseen_glyph()
  for shop in Shop.all {
    start = (spot.x - shop.sign_at.x) * 2
    if spot.y == shop.sign_at.y and shop.sign.slice(start, start + 2) is some(letters) {
      return Glyph(letters, :ink, :brick)
    }
  }

  tile_glyph(tile)
}

// Her gaze is a line across open ground, and gilds whatever bends it.
fn under_gaze(below: Glyph, spot: Spot, gaze: [Pose], is_bent: Bool) -> Glyph {
  if is_bent { return Glyph { ..below, color: :gold } }

  goes_across = gaze.any(ray => ray.at == spot and ray.facing.dx != 0)
  goes_along = gaze.any(ray => ray.at == spot and ray.facing.dy != 0)
  line = if not goes_across { "│ " } else if goes_along { "┼─" } else { "──" }
  Glyph(line, :gold, below.background)
}
