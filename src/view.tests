// A Session runs the view with no terminal.
import extra/tui { Frame }
import ./careful_player

type Player { app: App, session: ui.Session }

// A player who has read the morning's note and the help.
fn Player.new(weekday: Weekday = :monday, seed: u32 = 1) -> Player {
  var player = Player { app: App(Week(seed, weekday)), session: ui.Session.new((80, 24)) }
  _ = player.press("\r\r")
  player
}

fn Player.press(edit self, keys: Str) -> Frame {
  @session.send_keys(keys, uses_alt: false)
  @session.render((edit provider) => with ui.View = edit provider { show(edit @app) })
}

fn screen_after(keys: Str) -> Text {
  var player = Player()
  player.press(keys).text()
}

// The map's characters and their styles, by column and row.
fn map_cells(frame: Frame) -> Map<(Int, Int), (Char, Style)> {
  var cells = Map<(Int, Int), (Char, Style)>()
  for y, row in frame.runs()[1..grid.height + 1] {
    chars = row.flat_map(run => run.text.char_list().map(char => (char, run.style)))
    for x, cell in chars[..map_view.columns] { cells[(x, y)] = cell }
  }

  cells
}

test "letters move her and arrows turn her, and her gaze is drawn" {
  expect screen_after("w").contains("Monday 10:02")
  expect screen_after("w\x1b[D").contains("──────@←")
  expect screen_after("wj") == screen_after("w\x1b[D")
}

test "with her eyes shut, each cell of the map is as she last saw it" (
  seed: u32,
  choices: [u8; 30],
) {
  var player = Player(:friday, seed)
  keys = choices.map(choice => "{"wwasdijkl ".char_list()[choice % 10]}")
  last_seen = map_cells(player.press("ww" + keys[..15].join("")))
  gaze = player.app.game.today.gaze().map(ray => (Int(ray.at.x), Int(ray.at.y)))
  just_shut = map_cells(player.press("e"))
  expect just_shut.all(((x, y), cell) => gaze.has((x / 2, y)) or last_seen.get((x, y)) == cell)

  for key in keys[15..] {
    shown = map_cells(player.press(key))
    now = player.app.game.today.basilisk.at
    her_squares = [gaze[0], (now.x, now.y)]
    expect shown.all(((x, y), cell) => her_squares.has((x / 2, y)) or just_shut.get((x, y)) == cell)
  }
}

test "every line of the story fits on the screen" {
  for errand in story.plan(each(Weekday.all)).errands {
    expect errand.lines.all(line => {
      wording.event_text(:said(errand.shop, line), errand.shop.mat).size <= min_columns
    })
  }
}

test "in a terminal that's too small, the game says so and waits" {
  var player = Player()
  player.session.resize(each((79, 24), (80, 23)))
  expect player.press("w").text().contains("80 by 24") and player.app.game.today.beat == 0
  player.session.resize((120, 40))
  _ = player.press("")
  expect player.press("w").text().contains("10:02")
}

fn Player.play_carefully(edit self) -> Text {
  for action in careful_player.next_actions(@app.game.today) {
    (key, _) = action_keys.first_where(((_, bound)) => bound == action) else panic("it has no key")
    @session.send_event(:key(key, :plain))
  }

  @press("").text()
}

fn Player.wait_for(edit self, text: Str) {
  while not @press("").text().contains(text) {
    expect not @app.game.today.is_over
    _ = @press(" ")
  }
}

test "a careful week, played by the keys, ends in a party" {
  var player = Player()
  for weekday in Weekday.all {
    _ = player.press("\r")
    while not player.app.game.today.is_over { expect not player.play_carefully().contains("…") }
    screen = player.press(" ").text()
    expect screen.contains("{weekday.title} evening") and screen.count("★★★") == Int(weekday) + 1
    expect screen.contains("The whole town comes") == (weekday is :friday)
    _ = player.press("\r")
  }

  expect player.session.has_quit()
}

test "a careless day ends with its victims' names, and can be tried again" {
  var player = Player()
  while not player.play_carefully().contains("Patience") {}
  player.wait_for("Facing ↓")
  _ = player.press("k")
  player.wait_for("About to catch")
  screen = player.press(" ").text()
  expect screen.contains("You meet Mr Penny's eye") and screen.contains("no stamps")
  expect screen.contains("Turned to stone: 1")

  evening = player.press(" ".repeat(day.evening)).text()
  expect evening.contains("a little cross: Mr Penny") and evening.contains("☆☆☆")
  expect player.press("r\r").text().contains("Monday 10:00")
}

test "the help fits, and holds the game still" {
  var player = Player()
  screen = player.press("?w").text()
  expect screen.contains("Your gaze") and screen.contains("seed is 1")
  expect player.app.game.today.beat == 0
}

test "q asks before it quits" {
  var player = Player()
  expect player.press("qnw").text().contains("10:02") and not player.session.has_quit()
  _ = player.press("qy")
  expect player.session.has_quit()
}
