// Tests of what her hellos come to: a star each day, and friends at the party.
import ./day
import ./story { Weekday }
import ./view { Player }

fn Player.greet(edit self, name: Str) -> Text {
  @edit_today((edit today) => day.show_in_window(edit today, name))
  @press("g").text()
}

fn Player.turn_to_stone(edit self, name: Str) -> Text {
  @edit_today((edit today) => day.stand_beside_her(edit today, name))
  @press("k").text()
}

// Presses a key that starts a day, and sets out into dry and empty streets.
fn Player.set_out(edit self, key: Str = "") -> Text {
  _ = @press(key)
  @edit_today(day.clear_streets)
  @press("\r").text()
}

test "a Monday that's otherwise perfect earns three stars with no hello, and four with one" {
  is_sociable = each(false, true)
  var player = Player()
  while not player.today().is_over {
    is_sent_home = player.play_carefully(is_sociable).contains("Now go home")
    expect is_sociable or not is_sent_home
  }

  evening = player.press("").text()
  expect evening.contains(if is_sociable { "★★★★" } else { "★★★☆" })
  expect evening.contains("You greeted enough neighbors: 1 of 1.") == is_sociable
  expect evening.contains("You greeted too few neighbors: 0 of 1.") != is_sociable
}

test "three hellos earn no star if no errand is finished" {
  var player = Player()
  player.edit_today(day.clear_streets)
  for name in ["Gus", "Ida", "Agnes"] { _ = player.greet(name) }
  evening = player.skip_to_evening()
  expect evening.contains("☆☆☆☆") and evening.contains("You greeted enough neighbors: 3 of 1.")
}

test "friends last the week, unless they're turned to stone, and a second try brings them back" {
  var player = Player()
  _ = player.set_out()
  for name in ["Ida", "Gus"] { _ = player.greet(name) }
  expect player.turn_to_stone("Ida").contains("Hellos 1 of 1")
  expect player.skip_to_evening().contains("Your friends: Gus.")

  _ = player.set_out("\r")
  _ = player.greet("Agnes")
  _ = player.turn_to_stone("Gus")
  expect player.game().friends() == ["Agnes"]

  // She tries again from the middle of the day, or from its evening.
  if each(false, true) {
    _ = player.press("q")
  } else {
    expect player.skip_to_evening().contains("Your friends: Agnes.")
  }

  expect player.set_out("r").contains("Hellos 0 of 2")
  expect player.skip_to_evening().contains("Your friends: Gus.")

  for weekday in [Weekday.wednesday, :thursday, :friday] {
    _ = player.set_out("\r")
    if weekday is :wednesday { _ = player.greet("Ida") }
    evening = player.skip_to_evening()
    expect evening.contains("Your friends: Gus, Ida.")
    expect evening.contains("Miss Tansy, Gus and Ida come to your party") == (weekday is :friday)
  }
}

test "a game that starts on Friday has no friends, so only Miss Tansy comes" {
  var player = Player(:friday)
  evening = player.skip_to_evening()
  expect evening.contains("You have no friends yet.") and evening.contains("Only Miss Tansy comes")
}
