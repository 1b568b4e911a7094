import ../grid { pose }
import ../view { Player, news_lines }

test "the day runs from ten until six, and then nothing more can be done" {
  var today = quiet_day()
  expect clock_time(today.beat) == "10:00"
  while not today.is_over { today.play(:wait) }
  today.play(:step(:north))
  expect clock_time(today.beat) == "18:00" and today.basilisk.at == town.home
}

test "a slow step doesn't run past evening" {
  var today = quiet_day()
  today.beat = evening - 1
  today.play_all([:toggle_eyes, :step(:north)])
  expect today.is_over and today.beat == evening
}

test "coming home ends the day only if there's nothing left to do" {
  var today = day_at_bakery(:east)
  has_shopped = each(true, false)
  if has_shopped { today.play_all([:wait, :wait, :wait]) }
  today.basilisk = pose(14, 13, :south)
  today.play(:step(:south))
  expect today.is_over == has_shopped and today.was_home_in_time == has_shopped
}

test "if she comes home with shopping to do, the news says so and the day goes on" {
  var player = Player()
  screen = player.press("ws").text()
  expect screen.contains("10:04") and not player.today().is_over
  expect news_lines(screen).has("Home already? There's still shopping on your list.")
}

test "coming home ends the day, however few hellos she has" {
  var today = quiet_day()
  today.play_all([:step(:north), :step(:south)])
  expect today.is_over and today.was_home_in_time and not today.has_enough_hellos()
}

test "coming home to spoiled errands ends the day, but sitting at home doesn't" {
  var today = day_at_bakery(:north)
  today.play_all([:wait, :wait, :toggle_eyes])
  today.basilisk.at = town.home
  today.play(:wait)
  expect not today.is_over and today.is_keeper_stone(:bakery)
  today.play_all([:step(:north), :step(:south)])
  expect today.is_over and today.was_home_in_time and not today.is_keeper_stone(:bakery)
}

test "a slow step that's begun before six still gets her home in time" {
  var today = day_at_bakery(:east)
  today.play_all([:wait, :wait, :wait, :toggle_eyes])
  (today.basilisk, today.beat) = (pose(14, 13, :south), evening - 1)
  today.play(:step(:south))
  expect today.beat == evening and today.was_home_in_time
}
