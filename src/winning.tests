// Tests that a day can be won, by a player who tries each move first or knows only the screen.
import ./day
import ./screen_player { ScreenPlayer }
import ./screen_reader
import ./story { Weekday }
import ./view { Player }

test "a careful week, played by the keys, ends in a party" {
  var player = Player()
  for weekday in Weekday.all {
    _ = player.press("\r")
    while not player.today().is_over { expect not player.play_carefully().contains("…") }
    screen = player.press(" ").text()
    expect screen.contains("{weekday.title} evening") and screen.count("★★★★") == Int(weekday) + 1
    expect screen.contains("Nobody was turned to stone")
    expect screen.contains("The whole town comes") == (weekday is :friday)
    _ = player.press("\r")
  }

  expect player.session.has_quit()
}

// Plays until the day is over, or the screen has been read this many times.
fn Player.play_by_the_screen(edit self, screens: Int = 10 * day.evening) {
  var stranger = ScreenPlayer(@read_after("")), keys = ""
  for _ in 0..screens {
    frame = @press(keys)
    if @today().is_over { return }
    keys = stranger.next_keys(screen_reader.read(frame))
  }
}

test "a newcomer who knows only what the screen shows can earn any day's four stars" {
  set_time_limit(120s)
  var player = Player(each(Weekday.all), u32(each(0..6)))
  player.play_by_the_screen()
  expect player.game().stars.get(player.game().weekday) == 4
}

test "a newcomer earns four stars even after reaching the tea shop's mat without a look inside" {
  var player = Player(:thursday, u32(each(205, 221)))
  player.play_by_the_screen()
  expect player.game().stars.get(:thursday) == 4
}

test "a player who knows only the screen earns every star of a week, despite yesterday's puddles" {
  set_time_limit(120s)

  // On the last three seeds, it would make a statue on Friday if she forgot a keeper overnight.
  var player = Player(:monday, each<u32>(6, 9001, 9002, 9015))
  for weekday in Weekday.all {
    _ = player.press("\r")
    player.play_by_the_screen()
    expect player.game().stars.get(weekday) == 4
    _ = player.press("\r")
  }
}

test "the screen shows enough to harm nobody in any crowd" (seed: u32) {
  set_time_limit(120s)
  var player = Player(:friday, seed)
  player.play_by_the_screen(screens: 60)
  expect player.today().beat > 0 and player.today().victims.is_empty()
}
