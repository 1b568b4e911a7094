import colors { ColorSupport }
import ./screen_reader { Mark, Screen, map_cells }
import ./town
import ./view { Player, key_for }

// What a terminal with these colors is told to show.
fn style_on(terminal: ColorSupport, run: Run) -> Style {
  var pane = tui.Pane.new(2, 1, 0)
  _ = pane.push(tui.format_runs([run], terminal).bytes)
  pane.frame(0).runs()[0][0].style
}

// What a player sees there. A blank shows only its background, whatever its ink and however bold,
// and so does a mark in the background's own color.
fn look_on(terminal: ColorSupport, run: Run) -> (Text, Style) {
  style = style_on(terminal, Run { ..run, text: "xx" })  // A pane drops plain blanks.
  is_blank = run.text.is_blank() or (terminal is not :no_color and style.color == style.background)
  if is_blank { ("  ", Style { background: fill(style) }) } else { (run.text, style) }
}

// The marks for all that can come, go or be walked into between one look and the next.
fn changeable_glyphs() -> List<Glyph> {
  shapes = Direction.all.map(way => Shape.person(way))
    + Slant.all.map(slant => Shape.mirror(slant))
    + [Shape.statue]
  ground = Slant.all.map(slant => Tile.puddle(slant)) + [Tile.street, :door, :floor, :home]
  shapes.map(shape => figure_glyph('A', shape)) + ground.map(tile_glyph)
}

test "on any terminal, what may have changed can be told from what she sees now" {
  terminal = each<ColorSupport>(:true_color, :ansi256, :ansi16, :no_color)
  for glyph in changeable_glyphs() {
    (seen, remembered) = (style_on(terminal, glyph.run(true)), style_on(terminal, glyph.run(false)))
    expect seen != remembered
    if terminal is :no_color { continue }

    // Bold alone is hard to see, so it's only a last resort.
    expect (seen.color, seen.background) != (remembered.color, remembered.background)
    expect seen.color != seen.background and remembered.color != remembered.background
  }
}

test "on any terminal, anything on the map looks different seen, remembered and never seen" (
  tile: Tile,
  shape: Shape,
) {
  for terminal in [ColorSupport.true_color, :ansi256, :ansi16, :no_color] {
    unseen = look_on(terminal, unseen_glyph().run(false))
    for glyph in [tile_glyph(tile), figure_glyph('A', shape)] {
      (seen, remembered) = (look_on(terminal, glyph.run(true)), look_on(terminal, glyph.run(false)))
      expect seen != remembered and seen != unseen and remembered != unseen
    }
  }
}

test "each kind of ground has a mark of its own" (tile: Tile) {
  for spot in grid.spots {
    other = town.dry.at(spot)
    expect (tile_glyph(tile).text == tile_glyph(other).text) == (tile == other)
  }
}

// All that can be on a square where a noise is made, or that she can remember there.
fn flaggable_glyphs() -> List<Glyph> {
  changeable_glyphs() + [tile_glyph(:kennel), tile_glyph(:cuckoo_clock), unseen_glyph()]
}

test "a flag takes the place of nothing but blanks, and leaves her gaze gold" {
  gaze = [Pose { at: town.home, facing: each(Direction.all) }]
  gilded = [false, true].map(is_bent => {
    under_gaze(tile_glyph(:puddle(:rising)), town.home, gaze, is_bent)
  })

  for glyph in flaggable_glyphs() + gilded {
    expect flagged(glyph).text.char_list()
      == glyph.text.char_list().map(char => if char == ' ' { '!' } else { char })
  }

  expect gilded.all(glyph => flagged(glyph).color is :gold)
}

// The color that fills a cell around its character.
fn fill(style: Style) -> Color {
  if style.reverse { style.color } else { style.background }
}

test "on any terminal, a flag looks like nothing else, and shows whether its square is in view" {
  terminal = each<ColorSupport>(:true_color, :ansi256, :ansi16, :no_color)
  unflagged = Paint.all.filter(paint => paint is not :flag).flat_map(paint => {
    [true, false].map(is_lit => style_on(terminal, Glyph("xx", paint, paint).run(is_lit)))
  })

  for flag in flaggable_glyphs().map(flagged) {
    (seen, remembered) = (style_on(terminal, flag.run(true)), style_on(terminal, flag.run(false)))
    expect seen.reverse and remembered.reverse and not unflagged.any(style => style.reverse)
    expect seen != remembered
    if terminal is :no_color { continue }

    expect (seen.color, seen.background) != (remembered.color, remembered.background)
    for style in [seen, remembered] {
      expect style.color != style.background
      expect not unflagged.any(other => fill(other) == fill(style))
    }
  }
}

// A Friday some minutes old, with her out among the crowd and her eyes open.
fn player_in_crowd(seed: u32) -> Player {
  var player = Player(:friday, seed)
  _ = player.press("ewwaaawwwe")
  player
}

fn remembered_mark(memory: Memory, spot: Spot) -> Mark {
  if memory.figures.first_where(figure => figure.at == spot) is some(figure) {
    return match figure.shape {
      :mirror(slant) => :carried(slant)
      else => :figure(figure.initial, figure.shape)
    }
  }

  :ground(memory.tiles.at(spot) else return :unseen)
}

test "each square of the map reads back as what she remembers there" (
  seed: u32,
  choices: [u8; 12],
) {
  var player = player_in_crowd(seed)
  for choice in choices {
    screen = player.read_after(key_for(choice))
    today = player.today()
    expect screen.basilisk == today.basilisk
    for spot in grid.spots.filter(spot => spot != today.basilisk.at) {
      expect screen.flags.has(spot) == today.flags.has(spot)
      expect screen.is_dim.at(spot) != today.memory.in_view.at(spot)
      remembered = remembered_mark(today.memory, spot)
      if screen.marks.at(spot) is :gaze {
        expect today.has_eyes_open and remembered.passes(:north) == :north
      } else {
        expect screen.marks.at(spot) == remembered
      }
    }
  }
}

test "with her eyes shut, each cell of the map is as she last saw it" (
  seed: u32,
  choices: [u8; 30],
) {
  var player = Player(:friday, seed)
  keys = choices.map(choice => "{"wwasdijkl ".char_list()[choice % 10]}")
  last_seen = map_cells(player.press("ww" + keys[..15].join("")))
  gaze = player.today().gaze().map(ray => ray.at)
  just_shut = map_cells(player.press("e"))
  expect grid.spots.all(spot => gaze.has(spot) or just_shut.at(spot) == last_seen.at(spot))

  for key in keys[15..] {
    shown = map_cells(player.press(key))
    her_squares = [gaze[0], player.today().basilisk.at]
    expect grid.spots.all(spot => her_squares.has(spot) or shown.at(spot) == just_shut.at(spot))
  }
}

test "a shop's floor that she sees, one that she remembers and an unseen one all look different" {
  var player = Player(:monday, 2)
  cells = map_cells(player.press("wwaaaaaaaaqr\rewwaaaaaaaaa  e"))
  terminal = each<ColorSupport>(:ansi256, :ansi16, :no_color)
  [seen, remembered, unseen] = [(7, 10), (5, 8), (2, 1)].map(((x, y)) => {
    [left, right] = cells.at(Spot { x, y })
    look_on(terminal, Run { text: "{left.0}{right.0}", style: left.1 })
  }) else panic("there are three")

  expect seen != remembered and seen != unseen and remembered != unseen
  expect unseen.0 == "  "
}

test "the gold line goes where the marks say that her gaze would" (seed: u32, choices: [u8; 12]) {
  var player = player_in_crowd(seed)
  for choice in choices {
    screen = player.read_after(key_for(choice))
    if screen.text.contains("EYES SHUT") { continue }

    path = screen_reader.follow(screen.marks, screen.basilisk)
    expect path.size == player.today().gaze().size
    var crossed = Set<Spot>()
    for i in 1..path.size {
      if path[i].facing == path[i - 1].facing { crossed.add(path[i - 1].at) }
    }

    expect Set.of(grid.spots.filter(spot => screen.marks.at(spot) is :gaze)) == crossed
  }
}

test "a gaze that crosses itself is drawn as a gold cross" {
  var player = Player(:friday, 31)
  [left, right] = map_cells(player.press("ww")).at(Spot { x: 14, y: 3 })
  expect (left.0, right.0) == ('┼', '─')
  expect left.1.color == :numbered(220) and right.1.color == :numbered(220)
}

// Returns whoever would meet her eye if she faced this way, going by the map alone.
fn Screen.facing_her(self, facing: Direction) -> Spot? {
  last = try screen_reader.follow(@marks, Pose { at: @basilisk.at, facing }).last()
  :figure(_, :person(theirs)) = @marks.at(last.at) else return none
  if theirs == last.facing.opposite() { last.at } else { none }
}

test "the map says beforehand whether a quarter turn will turn anyone to stone" {
  var player = player_in_crowd(u32(each(0..4))), statues = 0
  for key in "l k j i ".repeat(15).chars {
    before = player.read_after("")
    victims = player.today().victims.size
    after = player.read_after("{key}")
    if key == ' ' { continue }

    caught = before.facing_her(after.basilisk.facing)
    expect player.today().victims.size == victims + if caught is none { 0 } else { 1 }
    if caught is some(spot) {
      expect after.marks.at(spot) is :figure(_, :statue)
      statues += 1
    }
  }

  expect statues > 0
}
