// A Session runs the view with no terminal.
import extra/tui { Frame }
import ./story { Weekday }

type Player { game: Week, session: ui.Session }

fn Player.new(weekday: Weekday = :monday, seed: u32 = 1) -> Player {
  Player { game: Week(seed, weekday), session: ui.Session.new((80, 24)) }
}

fn Player.press(edit self, keys: Str) -> Frame {
  @session.send_keys(keys, uses_alt: false)
  @session.render((edit provider) => with ui.View = edit provider { show(edit @game) })
}

fn screen_after(keys: Str) -> Text {
  var player = Player()
  player.press(keys).text()
}

// The map's characters and their styles, by column and row.
fn map_cells(frame: Frame) -> Map<(Int, Int), (Char, Style)> {
  var cells = Map<(Int, Int), (Char, Style)>()
  for y, row in frame.runs()[1..grid.height + 1] {
    chars = row.flat_map(run => run.text.char_list().map(char => (char, run.style)))
    for x, cell in chars[..map_view.columns] { cells[(x, y)] = cell }
  }

  cells
}

test "letters move her and arrows turn her, and her gaze is drawn" {
  expect screen_after("w").contains("Monday 10:02")
  expect screen_after("w\x1b[D").contains("──────@←")
  expect screen_after("wj") == screen_after("w\x1b[D")
}

test "with her eyes shut, each cell of the map is as she last saw it" (
  seed: u32,
  choices: [u8; 30],
) {
  var player = Player(:friday, seed)
  keys = choices.map(choice => "{"wwasdijkl ".char_list()[choice % 10]}")
  last_seen = map_cells(player.press("ww" + keys[..15].join("")))
  gaze = player.game.today.gaze().map(ray => (Int(ray.at.x), Int(ray.at.y)))
  just_shut = map_cells(player.press("e"))
  expect just_shut.all(((x, y), cell) => gaze.has((x / 2, y)) or last_seen.get((x, y)) == cell)

  for key in keys[15..] {
    shown = map_cells(player.press(key))
    now = player.game.today.basilisk.at
    her_squares = [gaze[0], (now.x, now.y)]
    expect shown.all(((x, y), cell) => her_squares.has((x / 2, y)) or just_shut.get((x, y)) == cell)
  }
}

test "every line of the story fits on the screen" {
  for errand in story.plan(each(Weekday.all)).errands {
    expect errand.lines.all(line => {
      wording.event_text(:said(errand.shop, line), errand.shop.mat).size <= min_columns
    })
  }
}

test "in a terminal that's too small, the game says so and waits" {
  var player = Player()
  player.session.resize(each((79, 24), (80, 23)))
  expect player.press("w").text().contains("80 by 24") and player.game.today.beat == 0
  player.session.resize((120, 40))
  _ = player.press("")
  expect player.press("w").text().contains("10:02")
}
