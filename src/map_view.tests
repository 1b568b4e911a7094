import colors { ColorSupport }

// What a terminal with these colors is told to show.
fn style_on(terminal: ColorSupport, run: Run) -> Style {
  var pane = tui.Pane.new(2, 1, 0)
  _ = pane.push(tui.format_runs([run], terminal).bytes)
  pane.frame(0).runs()[0][0].style
}

test "in 16 colors, a street that she sees doesn't look like one that she remembers" {
  street = tile_glyph(:street)
  expect style_on(:ansi16, street.run(true)) != style_on(:ansi16, street.run(false))
}
