// Reads a screen back, as a player would. It says for itself what each mark means, and mustn't ask
// map_view, or a mark that's drawn wrongly would be read wrongly too.
import extra/tui { Frame, Style }
import ./grid { Direction, Grid, Pose, Slant, Spot }
import ./memory { Shape }
import ./town { Tile }

// What one square of the map shows.
pub type Mark = unseen | ground(Tile) | figure(initial: Char, Shape) | carried(Slant) | gaze | her

pub data Screen {
  text: Text,
  cells: Grid<[Cell; 2]>,
  marks: Grid<Mark>,
  is_dim: Grid<Bool>,
  flags: List<Spot>,  // in reading order
  basilisk: Pose,
}

pub type Cell = (Char, Style)

// The terminal's numbers for the backgrounds of squares that are unseen, or only remembered.
const black = 16
const dim_backgrounds: List<u8> = [black, 17, 22, 23, 52, 53, 165, 233, 235, 238]

// The two characters that each square of the map shows, and their styles.
pub fn map_cells(frame: Frame) -> Grid<[Cell; 2]> {
  rows = frame.runs()[1..grid.height + 1].map(row => {
    row.flat_map(run => run.text.char_list().map(char => (char, run.style)))
  })

  Grid.new(spot => [rows[spot.y][spot.x * 2], rows[spot.y][spot.x * 2 + 1]])
}

pub fn read(frame: Frame) -> Screen {
  cells = map_cells(frame)
  marks = Grid.new(spot => mark_of(cells.at(spot)[0], cells.at(spot)[1].0))
  is_dim = Grid.new(spot => dim_backgrounds.has(background(cells.at(spot)[0])))
  flags = grid.spots.filter(spot => cells.at(spot)[0].1.reverse)
  [at] = grid.spots.filter(spot => marks.at(spot) is :her) else panic("she's on the map once")
  basilisk = Pose { at, facing: pointed_way(cells.at(at)[1].0) }
  Screen { text: frame.text(), cells, marks, is_dim, flags, basilisk }
}

pub fn Screen.text_at(self, spot: Spot) -> Text {
  [(left, _), (right, _)] = @cells.at(spot)
  "{left}{right}"
}

pub fn Screen.has_eyes_open(self) -> Bool { @text.contains("Eyes open") }

pub fn Screen.clock(self) -> Text {
  @text.words().first_where(word => word.has(':')) else panic("the top line has the time")
}

fn Screen.sidebar_words(self) -> List<List<Text>> {
  @text.lines()[1..grid.height + 1].map(line => {
    var beside = ""
    for i, char in line.char_list() {
      if i >= grid.width * 2 { beside.push_char(char) }
    }

    beside.words().map(word => Text(word))
  })
}

// The sidebar's words, as if they were on one line.
pub fn Screen.sidebar_text(self) -> Text { @sidebar_words().flat_map(words => words).join(" ") }

// The parts of town that her list still sends her to.
pub fn Screen.quarters(self) -> List<Text> {
  @sidebar_words()
    .filter_map(words => if words is ["·", _, quarter] { Text(quarter) } else { none })
}

// Whether the sidebar's count of hellos is short of the number that's wanted.
pub fn Screen.wants_hello(self) -> Bool {
  for words in @sidebar_words() {
    if words is ["Hellos", count, "of", wanted] {
      return (count.to_int() else panic("it's a count"))
        < (wanted.to_int() else panic("so is this"))
    }
  }

  panic("the sidebar counts her hellos")
}

// If she's with a keeper, returns the way that they face now, and the way that they will next.
pub fn Screen.glances(self) -> [Direction; 2]? {
  for words in @sidebar_words() {
    if words is ["Facing", now, "next", next] {
      return [pointed_way(now.char_list()[0]), pointed_way(next.char_list()[0])]
    }
  }

  none
}

fn background(cell: Cell) -> u8 {
  shown = if cell.1.reverse { cell.1.color } else { cell.1.background }
  :numbered(number) = shown else panic("every square has a numbered color")
  number
}

fn mark_of(left: Cell, right: Char) -> Mark {
  match (left.0, right) {
    ('@', _) => :her
    ('│' | '─' | '┼', _) => :gaze
    ('\u{2571}' | '\u{2572}', '*') => :carried(slant_of(left.0))
    ('\u{2571}' | '\u{2572}', '~') => :ground(:puddle(slant_of(left.0)))
    ('\u{2571}' | '\u{2572}', ' ') => :ground(:window(slant_of(left.0)))
    ('A'..='Z', 'A'..='Z') => :ground(:wall)  // with a shop's sign on it
    ('A'..='Z', '▒') => :figure(left.0, :statue)
    ('A'..='Z', _) => :figure(left.0, :person(pointed_way(right)))
    (' ', ' ') if background(left) == black => :unseen
    ('!', '!') => :unseen  // with a flag on it
    else => :ground(plain_tile(left.0))
  }
}

fn plain_tile(symbol: Char) -> Tile {
  match symbol {
    '·' => :street
    '█' => :wall
    '∩' => :door
    ',' => :floor
    '░' => :mat
    '═' => :counter
    '⌂' => :home
    '♣' => :tree
    '"' => :flowers
    'Ω' => :belfry
    'd' => :kennel
    '♪' => :cuckoo_clock
    else => panic("the map has an unknown mark, {symbol}")
  }
}

// These are the box-drawing diagonals, shaped like `/` and `\`.
fn slant_of(stroke: Char) -> Slant {
  if stroke == '\u{2571}' { :rising } else { :falling }
}

// The direction that leads where an arrow points. Rows are counted down the screen.
fn pointed_way(arrow: Char) -> Direction {
  match arrow {
    '↑' => way_of(0, -1)
    '→' => way_of(1, 0)
    '↓' => way_of(0, 1)
    '←' => way_of(-1, 0)
    else => panic("{arrow} isn't an arrow")
  }
}

fn way_of(dx: Int, dy: Int) -> Direction {
  Direction.all.first_where(way => (way.dx, way.dy) == (dx, dy)) else panic("it isn't one step")
}

// The way that a gaze goes on from a mark, by the look of it, unless it stops there.
pub fn Mark.passes(self, heading: Direction) -> Direction? {
  match self {
    :carried(slant) | :ground(:puddle(slant)) | :ground(:window(slant)) => match slant {
      :rising => way_of(-heading.dy, -heading.dx)
      :falling => way_of(heading.dy, heading.dx)
    }
    :gaze | :ground(:street | :door | :floor | :mat | :counter | :home | :flowers) => heading
    else => none
  }
}

// Follows a gaze over the marks, and returns it as it enters each square. It stops on the last.
pub fn follow(marks: Grid<Mark>, viewer: Pose) -> List<Pose> {
  var path = List<Pose>(), ray = viewer
  while ray.at.next(ray.facing) is some(at) {
    path.push(Pose { at, facing: ray.facing })
    if at == viewer.at { break }
    ray = Pose { at, facing: marks.at(at).passes(ray.facing) else break }
  }

  path
}
