import ./day
import ./story { Weekday }
import ./view { Player, fits_on_a_row, news_lines }

test "the news stays up while she turns, and goes when time passes" {
  var today = day.day_at_bakery(:north)
  for action in [day.Action.wait, :face(:south), :toggle_eyes] { today.play(action) }
  expect today.news == [:said(:bakery, "One.")]
  today.play(:wait)
  expect today.news.is_empty()
}

test "the news names the first three statues of the same two minutes, and the sidebar counts all" {
  var player = Player(:thursday, 1)
  screen = player.press("ewwagelkj").text()  // Each of her four looks makes a statue.
  expect screen.contains("10:14") and screen.contains("Turned to stone: 4")
  expect player.today().victims == ["Dora", "Otto", "Fern", "Agnes"]
  for row, name in ["Dora", "Otto", "Fern"] {
    expect news_lines(screen)[row].contains("You meet {name}'s eye")
  }

  expect not screen.contains("Agnes")
}

test "every line of the story fits on the screen" {
  for errand in story.plan(each(Weekday.all)).errands {
    expect errand.lines.all(line => {
      fits_on_a_row(wording.event_text(:said(errand.shop, line), errand.shop.mat))
    })
  }
}
