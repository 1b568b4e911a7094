import random
import extra/tui { Frame }
import ./careful_player
import ./day { Day, Event, day_with_gus }
import ./grid { Direction, Spot, pose, squares_apart }
import ./people
import ./screen_player { ScreenPlayer }
import ./screen_reader { Mark, Screen, map_cells }
import ./shops
import ./wording

// A Session runs the view with no terminal.
pub type Player { app: App, pub session: ui.Session }

// A player who has yet to press a key.
pub fn Player.arriving(take game: Week, size: (Int, Int) = (80, 24)) -> Player {
  Player { app: App(game), session: ui.Session.new(size) }
}

// A player who has read the morning's note and the help.
pub fn Player.playing(take game: Week) -> Player {
  var player = Player.arriving(game)
  _ = player.press("\r\r")
  player
}

pub fn Player.new(weekday: Weekday = :monday, seed: u32 = 1) -> Player {
  Player.playing(Week(seed, weekday))
}

// A player in the middle of this day, which is a Monday.
pub fn player_at(today: Day) -> Player { Player.playing(week.week_at(today)) }

pub fn Player.game(self) -> read Week { @app.game }

pub fn Player.today(self) -> read Day { @app.game.today }

pub fn Player.edit_today(edit self, change: fn(edit Day)) {
  week.edit_today(edit @app.game, change)
}

pub fn Player.press(edit self, keys: Str) -> Frame {
  @session.send_keys(keys, uses_alt: false)
  @session.render((edit provider) => with ui.View = edit provider { show(edit @app) })
}

pub fn Player.read_after(edit self, keys: Str) -> Screen { screen_reader.read(@press(keys)) }

pub fn Player.play_carefully(edit self, is_sociable: Bool = true) -> Text {
  for action in careful_player.next_actions(@today(), is_sociable) {
    (key, _) = action_keys.first_where(((_, bound)) => bound == action) else panic("it has no key")
    @session.send_event(:key(key, :plain))
  }

  @press("").text()
}

pub fn Player.wait_for(edit self, text: Str) {
  while not @press("").text().contains(text) {
    expect not @today().is_over
    _ = @press(" ")
  }
}

pub fn Player.skip_to_evening(edit self) -> Text {
  @edit_today((edit today) => day.set_clock(edit today, day.evening - 1))
  @press("e ").text()
}

pub fn screen_of(today: Day, keys: Str = "") -> Text {
  var player = player_at(today)
  player.press(keys).text()
}

pub fn read_day(today: Day) -> Screen {
  var player = player_at(today)
  player.read_after("")
}

pub fn fits_on_a_row(line: Str) -> Bool { line.size <= min_columns }

// Lines of the news that tests of several subjects look for.
pub const bell_warning = "The belfry creaks. Everyone is about to look at it!"
pub const gus_answers = "Gus: \"Afternoon! Or morning. I never look at anything, me.\""
pub const nobody_answers = "Nobody answers your hello."

pub fn news_lines(screen: Str) -> List<Text> {
  screen.lines()[grid.height + 1..grid.height + 1 + news.rows].map(line => Text(line.trim()))
}

// The words in the box over the map, as if they were on one line. The whole box has to be in view.
pub fn box_text(screen: Str) -> Text {
  rows = screen.lines()
  top = rows.find_where(row => row.starts_with("╭") or row.starts_with("┌")) else panic("no top")
  bottom = rows.find_where(row => row.starts_with("╰") or row.starts_with("└")) else panic("no end")
  rows[top + 1..bottom].join(" ").replace("│", " ").words().list().join(" ")
}

pub fn key_for(choice: u8) -> Text { "{"wasdijkl e".char_list()[choice % 10]}" }

fn screen_after(keys: Str) -> Text {
  var player = Player()
  player.press(keys).text()
}

test "letters move her and arrows turn her, and her gaze is drawn" {
  expect screen_after("w").contains("Monday 10:02")
  expect screen_after("w\x1b[D").contains("──────@←")
  expect screen_after("wj") == screen_after("w\x1b[D")
}

test "in a terminal that's too small, the game says so and waits" {
  var player = Player()
  player.session.resize(each((79, 24), (80, 23)))
  expect player.press("w").text().contains("80 by 24") and player.today().beat == 0
  player.session.resize((120, 40))
  _ = player.press("")
  expect player.press("w").text().contains("10:02")
}

test "a careful week, played by the keys, ends in a party" {
  var player = Player()
  for weekday in Weekday.all {
    _ = player.press("\r")
    while not player.today().is_over { expect not player.play_carefully().contains("…") }
    screen = player.press(" ").text()
    expect screen.contains("{weekday.title} evening") and screen.count("★★★★") == Int(weekday) + 1
    expect screen.contains("Nobody was turned to stone")
    expect screen.contains("The whole town comes") == (weekday is :friday)
    _ = player.press("\r")
  }

  expect player.session.has_quit()
}

// Plays until the day is over, or the screen has been read this many times.
fn Player.play_by_the_screen(edit self, screens: Int = 10 * day.evening) {
  var stranger = ScreenPlayer(@read_after("")), keys = ""
  for _ in 0..screens {
    frame = @press(keys)
    if @today().is_over { return }
    keys = stranger.next_keys(screen_reader.read(frame))
  }
}

test "a newcomer who knows only what the screen shows can earn any day's four stars" {
  set_time_limit(120s)
  var player = Player(each(Weekday.all), u32(each(0..6)))
  player.play_by_the_screen()
  expect player.game().stars.get(player.game().weekday) == 4
}

test "even on a day when the newcomer reaches the tea shop's mat without a look inside" {
  var player = Player(:thursday, u32(each(205, 221)))
  player.play_by_the_screen()
  expect player.game().stars.get(:thursday) == 4
}

test "and so can a neighbor whose map still has yesterday's puddles" {
  set_time_limit(120s)

  // On the last three seeds, it would make a statue on Friday if she forgot a keeper overnight.
  var player = Player(:monday, each<u32>(6, 9001, 9002, 9015))
  for weekday in Weekday.all {
    _ = player.press("\r")
    player.play_by_the_screen()
    expect player.game().stars.get(weekday) == 4
    _ = player.press("\r")
  }
}

test "the screen shows enough to harm nobody in any crowd" (seed: u32) {
  set_time_limit(120s)
  var player = Player(:friday, seed)
  player.play_by_the_screen(screens: 60)
  expect player.today().beat > 0 and player.today().victims.is_empty()
}

test "a careless day ends with its victims' names, and can be tried again" {
  var player = Player()
  while not player.play_carefully().contains("Patience") {}
  player.wait_for("Facing ↓")
  _ = player.press("k")
  player.wait_for("About to catch")
  screen = player.press(" ").text()
  expect screen.contains("You meet Mr Penny's eye") and screen.contains("no stamps")
  expect screen.contains("Turned to stone: 1")

  evening = player.press(" ".repeat(day.evening)).text()
  expect evening.contains("a little cross: Mr Penny") and evening.contains("☆☆☆☆")
  expect evening.contains("went without: buns, stamps") and evening.contains("Six o'clock came")
  expect player.press("r\r").text().contains("Monday 10:00")
}

test "a walker who's turned to stone is named at evening, and costs a star" {
  var player = Player()
  _ = player.press("ewwje")
  player.wait_for("Oh dear")
  expect player.today().victims.size == 1
  name = player.today().victims[0]
  expect player.press("").text().contains("You meet {name}'s eye")

  while not player.today().is_over { _ = player.play_carefully() }
  evening = player.press("").text()
  expect evening.contains("a little cross: {name}.") and not evening.contains("Nobody was")
  expect evening.contains("You got everything") and evening.contains("You were home by six")
  expect evening.contains("★★★☆")
}

test "the help fits, and holds the game still" {
  var player = Player()
  screen = player.press("?w").text()
  expect screen.contains("Your gaze") and screen.contains("seed is 1")
  expect screen.contains("try the step again")
  page = box_text(screen)
  expect page.starts_with("Your gaze") and page.ends_with("seed is 1.)") and not page.contains("…")
  expect page.contains("g calls hello") and page.contains("greet them in a reflection.")
  expect page.contains("!! This highlight flags where you just heard a sneeze, bark or cuckoo.")
  expect player.today().beat == 0
}

test "q asks before it quits" {
  var player = Player()
  expect player.press("qnw").text().contains("10:02") and not player.session.has_quit()
  _ = player.press("qy")
  expect player.session.has_quit()
}

test "the box for quitting gives the day and the seed on one line, and says what isn't kept" {
  var player = Player(:wednesday, 4294967295)
  screen = player.press("q").text()
  expect screen.contains("--day wednesday --seed 4294967295")
  page = box_text(screen)
  expect page.contains("friends and stars aren't kept") and not page.contains("…")
  expect page.ends_with("r try the day again")
}

// Starts a game with the options that are among these words.
fn player_started_by(words: [Str]) -> Player {
  day_at = words.find("--day") else panic("it names no day")
  seed_at = words.find("--seed") else panic("it names no seed")
  Player(
    Weekday.from_name(words[day_at + 1]) else panic("that's no day"),
    u32(words[seed_at + 1].to_int() else panic("that's no seed")),
  )
}

test "on any day of any week, what the box for quitting says to type brings back that day's town" (
  seed: u32,
  first_day: Weekday,
  choices: [u8; 5],
) {
  var player = Player(first_day, seed)
  keys = choices.map(key_for).join("")
  for _ in Weekday.all[Int(first_day)..] {
    _ = player.press(keys)
    page = box_text(player.press("q").text())
    var again = player_started_by(page.words().list())
    _ = again.press(keys)
    expect day.is_same_town(again.today(), player.today())

    _ = player.press("n")
    _ = player.skip_to_evening()
    _ = player.press("\r\r")
  }
}

test "the morning's page and the sidebar say how many hellos are wanted" {
  (weekday, count, neighbors) = each<(Weekday, Int, Str)>(
    (:monday, 1, "1 neighbor on"),
    (:tuesday, 2, "2 neighbors on"),
    (:wednesday, 2, "2 neighbors on"),
    (:thursday, 3, "3 neighbors on"),
    (:friday, 3, "3 neighbors on"),
  )

  var player = Player.arriving(Week(1, weekday))
  morning = player.press("").text()
  expect morning.contains("Say hello to {neighbors}")
    and box_text(morning).ends_with("Enter set out")
  expect player.press("\r\r").text().contains("Hellos 0 of {count}")
}

test "a Monday that's otherwise perfect earns three stars with no hello, and four with one" {
  is_sociable = each(false, true)
  var player = Player()
  while not player.today().is_over {
    is_sent_home = player.play_carefully(is_sociable).contains("Now go home")
    expect is_sociable or not is_sent_home
  }

  evening = player.press("").text()
  expect evening.contains(if is_sociable { "★★★★" } else { "★★★☆" })
  expect evening.contains("You greeted enough neighbors: 1 of 1.") == is_sociable
  expect evening.contains("You greeted too few neighbors: 0 of 1.") != is_sociable
}

fn Player.greet(edit self, name: Str) -> Text {
  @edit_today((edit today) => day.show_in_window(edit today, name))
  @press("g").text()
}

test "three hellos earn no star if no errand is finished" {
  var player = Player()
  player.edit_today(day.clear_streets)
  for name in ["Gus", "Ida", "Agnes"] { _ = player.greet(name) }
  evening = player.skip_to_evening()
  expect evening.contains("☆☆☆☆") and evening.contains("You greeted enough neighbors: 3 of 1.")
}

fn Player.turn_to_stone(edit self, name: Str) -> Text {
  @edit_today((edit today) => day.stand_beside_her(edit today, name))
  @press("k").text()
}

// Presses a key that starts a day, and sets out into dry and empty streets.
fn Player.set_out(edit self, key: Str = "") -> Text {
  _ = @press(key)
  @edit_today(day.clear_streets)
  @press("\r").text()
}

test "friends last the week, unless they're turned to stone, and a second try brings them back" {
  var player = Player()
  _ = player.set_out()
  for name in ["Ida", "Gus"] { _ = player.greet(name) }
  expect player.turn_to_stone("Ida").contains("Hellos 1 of 1")
  expect player.skip_to_evening().contains("Your friends: Gus.")

  _ = player.set_out("\r")
  _ = player.greet("Agnes")
  _ = player.turn_to_stone("Gus")
  expect player.game().friends() == ["Agnes"]

  // She tries again from the middle of the day, or from its evening.
  if each(false, true) {
    _ = player.press("q")
  } else {
    expect player.skip_to_evening().contains("Your friends: Agnes.")
  }

  expect player.set_out("r").contains("Hellos 0 of 2")
  expect player.skip_to_evening().contains("Your friends: Gus.")

  for weekday in [Weekday.wednesday, :thursday, :friday] {
    _ = player.set_out("\r")
    if weekday is :wednesday { _ = player.greet("Ida") }
    evening = player.skip_to_evening()
    expect evening.contains("Your friends: Gus, Ida.")
    expect evening.contains("Miss Tansy, Gus and Ida come to your party") == (weekday is :friday)
  }
}

test "a game that starts on Friday has no friends, so only Miss Tansy comes" {
  var player = Player(:friday)
  evening = player.skip_to_evening()
  expect evening.contains("You have no friends yet.") and evening.contains("Only Miss Tansy comes")
}

test "Friday evening's page fits, however the walkers divide into friends and victims" {
  var rng = random.new(1)
  walkers = people.scatter(18, 0, [], edit rng).map(person => person.name)
  (count, harms_keepers) = (each(0..=18), each(false, true))
  friends = walkers[..count]
  victims = walkers[count..]
    + if harms_keepers { shops.Shop.all.map(shop => Text(shop.keeper)) } else { [] }

  var player = Player()
  for weekday in Weekday.all[1..] {
    _ = player.skip_to_evening()
    expect player.press("\r").text().contains(weekday.title)
    _ = player.press("\r")
  }

  player.edit_today((edit today) => day.set_record(edit today, friends, victims))
  page = box_text(player.skip_to_evening())
  expect page.starts_with("You went without: cake,") and page.ends_with("r try the day again")
  expect not page.contains("…") and page.count("☆☆☆☆") == 5
  expect victims.is_empty() or page.contains("cross: {victims.join(", ")}.")
  expect friends.is_empty() or page.contains("Your friends: {friends.join(", ")}.")
  expect page.ends_with(
    "{wording.verdict(player.game().stars, friends)} Enter finish r try the day again"
  )
}

// What a square of the map shows, which she has to be remembering and not seeing.
fn Screen.memory_at(self, x: grid.Column, y: grid.Row) -> Text {
  expect @is_dim.at(Spot { x, y })
  @text_at(Spot { x, y })
}

test "at a second try she remembers Miss Tansy, but not Ida, or a keeper that she has never seen" {
  var player = Player(:monday, 2)
  expect player.read_after("wwaaaaaaaa").marks.at(Spot { x: 3, y: 12 }) is :figure('I', _)
  morning = player.read_after("qr\r")
  expect morning.memory_at(4, 8) == "T↑" and morning.text_at(Spot { x: 3, y: 12 }) == "· "
  expect morning.marks.at(shops.Shop.bakery.keeper_at) is :unseen
  expect player.read_after("ewwaaaaaaaaa  e").memory_at(4, 8) == "T↑"
}

test "a keeper that she last saw as a statue is remembered awake, and facing as they do at ten" {
  var player = Player(:monday, 2)
  statue = player.read_after("wwaaaaaaaaqr\rewwaaaaaaaaa  ed")
  expect statue.marks.at(Spot { x: 4, y: 8 }) == :figure('T', :statue)
  expect player.read_after("qr\r").memory_at(4, 8) == "T←"
}

test "she remembers Mr Penny as she last saw him, night after night" {
  var player = Player()
  player.edit_today((edit today) => { day.set_basilisk(edit today, pose(3, 15, :east)) })

  expect player.read_after("  ").text_at(Spot { x: 3, y: 17 }) == "P→"
  for weekday in [Weekday.tuesday, :wednesday] {
    _ = player.skip_to_evening()
    morning = player.read_after("\r\r")
    expect morning.text.contains("{weekday.title} 10:00") and morning.memory_at(3, 17) == "P→"
  }
}

test "the box for quitting leads back to the page under it, and unread help outlasts a second try" {
  (note, help, leaving) = ("Enter set out", "How to be considerate", "Leave town?")
  var player = Player.arriving(Week(1, :monday))
  for (keys, page) in [
    ("", note),
    ("q", leaving),
    ("n", note),
    (" ", help),
    ("qr", note),
    ("\x1b", help),
    ("w", help),
  ] {
    screen = player.press(keys).text()
    expect [note, help, leaving].filter(words => screen.contains(words)) == [page]
  }

  screen = player.press("?").text()
  expect screen.contains("Monday 10:00") and not screen.contains(help)
}

test "in a larger terminal, the board is in the middle" {
  var player = Player.arriving(Week(1, :tuesday), (101, 31))
  rows = player.press("\r").text().lines().map(row => Text(row))
  expect rows[3].starts_with("{" ".repeat(10)}The Considerate Basilisk")
  expect rows[26].starts_with("{" ".repeat(10)}wasd step")
}
