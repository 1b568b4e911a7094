import colors { ColorSupport }

// What a terminal with these colors is told to show.
fn style_on(terminal: ColorSupport, run: Run) -> Style {
  var pane = tui.Pane.new(2, 1, 0)
  _ = pane.push(tui.format_runs([run], terminal).bytes)
  pane.frame(0).runs()[0][0].style
}

test "in 16 colors, a street that she sees doesn't look like one that she remembers" {
  street = tile_glyph(:street)
  expect style_on(:ansi16, street.run(true)) != style_on(:ansi16, street.run(false))
}

// The marks for all that can come, go or be walked into between one look and the next.
fn changeable_glyphs() -> List<Glyph> {
  shapes = Direction.all.map(way => Shape.person(way))
    + Slant.all.map(slant => Shape.mirror(slant))
    + [Shape.statue]
  ground = Slant.all.map(slant => Tile.puddle(slant)) + [Tile.street, :door, :home]
  shapes.map(shape => figure_glyph('A', shape)) + ground.map(tile_glyph)
}

test "on any terminal, what may have changed can be told from what she sees now" {
  terminal = each<ColorSupport>(:true_color, :ansi256, :ansi16, :no_color)
  for glyph in changeable_glyphs() {
    (seen, remembered) = (style_on(terminal, glyph.run(true)), style_on(terminal, glyph.run(false)))
    expect seen != remembered
    if terminal is :no_color { continue }

    // Bold alone is hard to see, so it's only a last resort.
    expect (seen.color, seen.background) != (remembered.color, remembered.background)
    expect seen.color != seen.background and remembered.color != remembered.background
  }
}
