// Tests of what each key does, and of terminals of other sizes. view.stet has the code.
import ./view { Player }
import ./week { Week }

fn screen_after(keys: Str) -> Text {
  var player = Player()
  player.press(keys).text()
}

test "letters move her and arrows turn her, and her gaze is drawn" {
  expect screen_after("w").contains("Monday 10:02")
  expect screen_after("w\x1b[D").contains("──────@←")
  expect screen_after("wj") == screen_after("w\x1b[D")
}

test "q asks before it quits" {
  var player = Player()
  expect player.press("qnw").text().contains("10:02") and not player.session.has_quit()
  _ = player.press("qy")
  expect player.session.has_quit()
}

test "the box for quitting leads back to the page under it, and unread help outlasts a second try" {
  (note, help, leaving) = ("Enter set out", "How to be considerate", "Leave town?")
  var player = Player.arriving(Week(1, :monday))
  for (keys, page) in [
    ("", note),
    ("q", leaving),
    ("n", note),
    (" ", help),
    ("qr", note),
    ("\x1b", help),
    ("w", help),
  ] {
    screen = player.press(keys).text()
    expect [note, help, leaving].filter(words => screen.contains(words)) == [page]
  }

  screen = player.press("?").text()
  expect screen.contains("Monday 10:00") and not screen.contains(help)
}

test "in a terminal that's too small, the game says so and waits" {
  var player = Player()
  player.session.resize(each((79, 24), (80, 23)))
  expect player.press("w").text().contains("80 by 24") and player.today().beat == 0
  player.session.resize((120, 40))
  _ = player.press("")
  expect player.press("w").text().contains("10:02")
}

test "in a larger terminal, the board is in the middle" {
  var player = Player.arriving(Week(1, :tuesday), (101, 31))
  rows = player.press("\r").text().lines().map(row => Text(row))
  expect rows[3].starts_with("{" ".repeat(10)}The Considerate Basilisk")
  expect rows[26].starts_with("{" ".repeat(10)}wasd step")
}

const readme: [u8] = embed "../README.md"

test "the example in README.md runs as shown" {
  var player = Player(:monday, 10)
  rows = player.press("wj").text().lines().map(row => Text(row.trim_end()))
  expect readme.contains("```text\n{rows.join("\n")}\n```")
  after = player.press("g").text()
  expect after.contains("Edwin: \"Good day! I shall raise my hat to your reflection.\"")
  expect after.contains("Hellos 1 of 1")
}
