import colors { ColorSupport }
import ./town

// What a terminal with these colors is told to show.
fn style_on(terminal: ColorSupport, run: Run) -> Style {
  var pane = tui.Pane.new(2, 1, 0)
  _ = pane.push(tui.format_runs([run], terminal).bytes)
  pane.frame(0).runs()[0][0].style
}

// What a player sees there. A blank shows only its background, whatever its ink and however bold,
// and so does a mark in the background's own color.
pub fn look_on(terminal: ColorSupport, run: Run) -> (Text, Style) {
  style = style_on(terminal, Run { ..run, text: "xx" })  // A pane drops plain blanks.
  is_blank = run.text.is_blank() or (terminal is not :no_color and style.color == style.background)
  if is_blank { ("  ", Style { background: fill(style) }) } else { (run.text, style) }
}

// The marks for all that can come, go or be walked into between one look and the next.
fn changeable_glyphs() -> List<Glyph> {
  shapes = Direction.all.map(way => Shape.person(way))
    + Slant.all.map(slant => Shape.mirror(slant))
    + [Shape.statue]
  ground = Slant.all.map(slant => Tile.puddle(slant)) + [Tile.street, :door, :floor, :home]
  shapes.map(shape => figure_glyph('A', shape)) + ground.map(tile_glyph)
}

test "on any terminal, what may have changed can be told from what she sees now" {
  terminal = each<ColorSupport>(:true_color, :ansi256, :ansi16, :no_color)
  for glyph in changeable_glyphs() {
    (seen, remembered) = (style_on(terminal, glyph.run(true)), style_on(terminal, glyph.run(false)))
    expect seen != remembered
    if terminal is :no_color { continue }

    // Bold alone is hard to see, so it's only a last resort.
    expect (seen.color, seen.background) != (remembered.color, remembered.background)
    expect seen.color != seen.background and remembered.color != remembered.background
  }
}

test "on any terminal, anything on the map looks different seen, remembered and never seen" (
  tile: Tile,
  shape: Shape,
) {
  for terminal in [ColorSupport.true_color, :ansi256, :ansi16, :no_color] {
    unseen = look_on(terminal, unseen_glyph().run(false))
    for glyph in [tile_glyph(tile), figure_glyph('A', shape)] {
      (seen, remembered) = (look_on(terminal, glyph.run(true)), look_on(terminal, glyph.run(false)))
      expect seen != remembered and seen != unseen and remembered != unseen
    }
  }
}

test "each kind of ground has a mark of its own" (tile: Tile) {
  for spot in grid.spots {
    other = town.dry.at(spot)
    expect (tile_glyph(tile).text == tile_glyph(other).text) == (tile == other)
  }
}

// All that can be on a square where a noise is made, or that she can remember there.
fn flaggable_glyphs() -> List<Glyph> {
  changeable_glyphs() + [tile_glyph(:kennel), tile_glyph(:cuckoo_clock), unseen_glyph()]
}

test "a flag takes the place of nothing but blanks, and leaves her gaze gold" {
  gaze = [Pose { at: town.home, facing: each(Direction.all) }]
  gilded = [false, true].map(is_bent => {
    under_gaze(tile_glyph(:puddle(:rising)), town.home, gaze, is_bent)
  })

  for glyph in flaggable_glyphs() + gilded {
    expect flagged(glyph).text.char_list()
      == glyph.text.char_list().map(char => if char == ' ' { '!' } else { char })
  }

  expect gilded.all(glyph => flagged(glyph).color is :gold)
}

// The color that fills a cell around its character.
fn fill(style: Style) -> Color {
  if style.reverse { style.color } else { style.background }
}

test "on any terminal, a flag looks like nothing else, and shows whether its square is in view" {
  terminal = each<ColorSupport>(:true_color, :ansi256, :ansi16, :no_color)
  unflagged = Paint.all.filter(paint => paint is not :flag).flat_map(paint => {
    [true, false].map(is_lit => style_on(terminal, Glyph("xx", paint, paint).run(is_lit)))
  })

  for flag in flaggable_glyphs().map(flagged) {
    (seen, remembered) = (style_on(terminal, flag.run(true)), style_on(terminal, flag.run(false)))
    expect seen.reverse and remembered.reverse and not unflagged.any(style => style.reverse)
    expect seen != remembered
    if terminal is :no_color { continue }

    expect (seen.color, seen.background) != (remembered.color, remembered.background)
    for style in [seen, remembered] {
      expect style.color != style.background
      expect not unflagged.any(other => fill(other) == fill(style))
    }
  }
}
