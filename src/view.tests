// A Session runs the view with no terminal.
import random
import ./memory { Memory }

// Returns the text on the screen after these keys are typed.
fn screen_after(keys: Str) -> Text {
  var today = Day.new(day.Plan {}, Memory(), random.new(1)), session = ui.Session.new((80, 24))
  session.send_keys(keys)
  frame = session.render((edit provider) => with ui.View = edit provider { show(edit today) })
  frame.text()
}

test "letters move her and arrows turn her, and her gaze is drawn" {
  expect screen_after("w").contains("@↑") and screen_after("w").contains("10:02")
  expect screen_after("w\x1b[C").contains("@→──────")
  expect screen_after("wl") == screen_after("w\x1b[C")
}
