import random
import ./day
import ./people
import ./shops
import ./story { Weekday }
import ./view { Player, key_for }

// The words in the box over the map, as if they were on one line. The whole box has to be in view.
fn box_text(screen: Str) -> Text {
  rows = screen.lines()
  top = rows.find_where(row => row.starts_with("╭") or row.starts_with("┌")) else panic("no top")
  bottom = rows.find_where(row => row.starts_with("╰") or row.starts_with("└")) else panic("no end")
  rows[top + 1..bottom].join(" ").replace("│", " ").words().list().join(" ")
}

test "the morning's page and the sidebar say how many hellos are wanted" {
  (weekday, count, neighbors) = each<(Weekday, Int, Str)>(
    (:monday, 1, "1 neighbor on"),
    (:tuesday, 2, "2 neighbors on"),
    (:wednesday, 2, "2 neighbors on"),
    (:thursday, 3, "3 neighbors on"),
    (:friday, 3, "3 neighbors on"),
  )

  var player = Player.arriving(Week(1, weekday))
  morning = player.press("").text()
  expect morning.contains("Say hello to {neighbors}")
    and box_text(morning).ends_with("Enter set out")
  expect player.press("\r\r").text().contains("Hellos 0 of {count}")
}

test "the help fits, and holds the game still" {
  var player = Player()
  screen = player.press("?w").text()
  expect screen.contains("Your gaze") and screen.contains("seed is 1")
  expect screen.contains("try the step again")
  page = box_text(screen)
  expect page.starts_with("Your gaze") and page.ends_with("seed is 1.)") and not page.contains("…")
  expect page.contains("g calls hello") and page.contains("greet them in a reflection.")
  expect page.contains("!! This highlight flags where you just heard a sneeze, bark or cuckoo.")
  expect player.today().beat == 0
}

test "a careless day ends with its victims' names, and can be tried again" {
  var player = Player()
  while not player.play_carefully().contains("Patience") {}
  player.wait_for("Facing ↓")
  _ = player.press("k")
  player.wait_for("About to catch")
  screen = player.press(" ").text()
  expect screen.contains("You meet Mr Penny's eye") and screen.contains("no stamps")
  expect screen.contains("Turned to stone: 1")

  evening = player.press(" ".repeat(day.evening)).text()
  expect evening.contains("a little cross: Mr Penny") and evening.contains("☆☆☆☆")
  expect evening.contains("went without: buns, stamps") and evening.contains("Six o'clock came")
  expect player.press("r\r").text().contains("Monday 10:00")
}

test "a walker who's turned to stone is named at evening, and costs a star" {
  var player = Player()
  _ = player.press("ewwje")
  player.wait_for("Oh dear")
  expect player.today().victims.size == 1
  name = player.today().victims[0]
  expect player.press("").text().contains("You meet {name}'s eye")

  while not player.today().is_over { _ = player.play_carefully() }
  evening = player.press("").text()
  expect evening.contains("a little cross: {name}.") and not evening.contains("Nobody was")
  expect evening.contains("You got everything") and evening.contains("You were home by six")
  expect evening.contains("★★★☆")
}

test "Friday evening's page fits, however the walkers divide into friends and victims" {
  var rng = random.new(1)
  walkers = people.scatter(18, 0, [], edit rng).map(person => person.name)
  (count, harms_keepers) = (each(0..=18), each(false, true))
  friends = walkers[..count]
  victims = walkers[count..]
    + if harms_keepers { shops.Shop.all.map(shop => Text(shop.keeper)) } else { [] }

  var player = Player()
  for weekday in Weekday.all[1..] {
    _ = player.skip_to_evening()
    expect player.press("\r").text().contains(weekday.title)
    _ = player.press("\r")
  }

  player.edit_today((edit today) => day.set_record(edit today, friends, victims))
  page = box_text(player.skip_to_evening())
  expect page.starts_with("You went without: cake,") and page.ends_with("r try the day again")
  expect not page.contains("…") and page.count("☆☆☆☆") == 5
  expect victims.is_empty() or page.contains("cross: {victims.join(", ")}.")
  expect friends.is_empty() or page.contains("Your friends: {friends.join(", ")}.")
  expect page.ends_with(
    "{wording.verdict(player.game().stars, friends)} Enter finish r try the day again"
  )
}

test "the box for quitting gives the day and the seed on one line, and says what isn't kept" {
  var player = Player(:wednesday, 4294967295)
  screen = player.press("q").text()
  expect screen.contains("--day wednesday --seed 4294967295")
  page = box_text(screen)
  expect page.contains("friends and stars aren't kept") and not page.contains("…")
  expect page.ends_with("r try the day again")
}

// Starts a game with the options that are among these words.
fn player_started_by(words: [Str]) -> Player {
  day_at = words.find("--day") else panic("it names no day")
  seed_at = words.find("--seed") else panic("it names no seed")
  Player(
    Weekday.from_name(words[day_at + 1]) else panic("that's no day"),
    u32(words[seed_at + 1].to_int() else panic("that's no seed")),
  )
}

test "on any day of any week, what the box for quitting says to type brings back that day's town" (
  seed: u32,
  first_day: Weekday,
  choices: [u8; 5],
) {
  var player = Player(first_day, seed)
  keys = choices.map(key_for).join("")
  for _ in Weekday.all[Int(first_day)..] {
    _ = player.press(keys)
    page = box_text(player.press("q").text())
    var again = player_started_by(page.words().list())
    _ = again.press(keys)
    expect day.is_same_town(again.today(), player.today())

    _ = player.press("n")
    _ = player.skip_to_evening()
    _ = player.press("\r\r")
  }
}
