import extra/tui { Frame }
import ./careful_player
import ./day { Day, Event, day_with_gus }
import ./grid { Direction, Spot, pose, squares_apart }
import ./screen_player { ScreenPlayer }
import ./screen_reader { Mark, Screen, map_cells }
import ./shops

// A Session runs the view with no terminal.
pub type Player { app: App, pub session: ui.Session }

// A player who has yet to press a key.
pub fn Player.arriving(take game: Week, size: (Int, Int) = (80, 24)) -> Player {
  Player { app: App(game), session: ui.Session.new(size) }
}

// A player who has read the morning's note and the help.
pub fn Player.playing(take game: Week) -> Player {
  var player = Player.arriving(game)
  _ = player.press("\r\r")
  player
}

pub fn Player.new(weekday: Weekday = :monday, seed: u32 = 1) -> Player {
  Player.playing(Week(seed, weekday))
}

// A player in the middle of this day, which is a Monday.
pub fn player_at(today: Day) -> Player { Player.playing(week.week_at(today)) }

pub fn Player.game(self) -> read Week { @app.game }

pub fn Player.today(self) -> read Day { @app.game.today }

pub fn Player.edit_today(edit self, change: fn(edit Day)) {
  week.edit_today(edit @app.game, change)
}

pub fn Player.press(edit self, keys: Str) -> Frame {
  @session.send_keys(keys, uses_alt: false)
  @session.render((edit provider) => with ui.View = edit provider { show(edit @app) })
}

pub fn Player.read_after(edit self, keys: Str) -> Screen { screen_reader.read(@press(keys)) }

pub fn Player.play_carefully(edit self, is_sociable: Bool = true) -> Text {
  for action in careful_player.next_actions(@today(), is_sociable) {
    (key, _) = action_keys.first_where(((_, bound)) => bound == action) else panic("it has no key")
    @session.send_event(:key(key, :plain))
  }

  @press("").text()
}

pub fn Player.wait_for(edit self, text: Str) {
  while not @press("").text().contains(text) {
    expect not @today().is_over
    _ = @press(" ")
  }
}

pub fn Player.skip_to_evening(edit self) -> Text {
  @edit_today((edit today) => day.set_clock(edit today, day.evening - 1))
  @press("e ").text()
}

pub fn screen_of(today: Day, keys: Str = "") -> Text {
  var player = player_at(today)
  player.press(keys).text()
}

pub fn read_day(today: Day) -> Screen {
  var player = player_at(today)
  player.read_after("")
}

pub fn fits_on_a_row(line: Str) -> Bool { line.size <= min_columns }

// Lines of the news that tests of several subjects look for.
pub const bell_warning = "The belfry creaks. Everyone is about to look at it!"
pub const gus_answers = "Gus: \"Afternoon! Or morning. I never look at anything, me.\""
pub const nobody_answers = "Nobody answers your hello."

pub fn news_lines(screen: Str) -> List<Text> {
  screen.lines()[grid.height + 1..grid.height + 1 + news.rows].map(line => Text(line.trim()))
}

pub fn key_for(choice: u8) -> Text { "{"wasdijkl e".char_list()[choice % 10]}" }

test "a careful week, played by the keys, ends in a party" {
  var player = Player()
  for weekday in Weekday.all {
    _ = player.press("\r")
    while not player.today().is_over { expect not player.play_carefully().contains("…") }
    screen = player.press(" ").text()
    expect screen.contains("{weekday.title} evening") and screen.count("★★★★") == Int(weekday) + 1
    expect screen.contains("Nobody was turned to stone")
    expect screen.contains("The whole town comes") == (weekday is :friday)
    _ = player.press("\r")
  }

  expect player.session.has_quit()
}

// Plays until the day is over, or the screen has been read this many times.
fn Player.play_by_the_screen(edit self, screens: Int = 10 * day.evening) {
  var stranger = ScreenPlayer(@read_after("")), keys = ""
  for _ in 0..screens {
    frame = @press(keys)
    if @today().is_over { return }
    keys = stranger.next_keys(screen_reader.read(frame))
  }
}

test "a newcomer who knows only what the screen shows can earn any day's four stars" {
  set_time_limit(120s)
  var player = Player(each(Weekday.all), u32(each(0..6)))
  player.play_by_the_screen()
  expect player.game().stars.get(player.game().weekday) == 4
}

test "even on a day when the newcomer reaches the tea shop's mat without a look inside" {
  var player = Player(:thursday, u32(each(205, 221)))
  player.play_by_the_screen()
  expect player.game().stars.get(:thursday) == 4
}

test "and so can a neighbor whose map still has yesterday's puddles" {
  set_time_limit(120s)

  // On the last three seeds, it would make a statue on Friday if she forgot a keeper overnight.
  var player = Player(:monday, each<u32>(6, 9001, 9002, 9015))
  for weekday in Weekday.all {
    _ = player.press("\r")
    player.play_by_the_screen()
    expect player.game().stars.get(weekday) == 4
    _ = player.press("\r")
  }
}

test "the screen shows enough to harm nobody in any crowd" (seed: u32) {
  set_time_limit(120s)
  var player = Player(:friday, seed)
  player.play_by_the_screen(screens: 60)
  expect player.today().beat > 0 and player.today().victims.is_empty()
}

test "a Monday that's otherwise perfect earns three stars with no hello, and four with one" {
  is_sociable = each(false, true)
  var player = Player()
  while not player.today().is_over {
    is_sent_home = player.play_carefully(is_sociable).contains("Now go home")
    expect is_sociable or not is_sent_home
  }

  evening = player.press("").text()
  expect evening.contains(if is_sociable { "★★★★" } else { "★★★☆" })
  expect evening.contains("You greeted enough neighbors: 1 of 1.") == is_sociable
  expect evening.contains("You greeted too few neighbors: 0 of 1.") != is_sociable
}

fn Player.greet(edit self, name: Str) -> Text {
  @edit_today((edit today) => day.show_in_window(edit today, name))
  @press("g").text()
}

test "three hellos earn no star if no errand is finished" {
  var player = Player()
  player.edit_today(day.clear_streets)
  for name in ["Gus", "Ida", "Agnes"] { _ = player.greet(name) }
  evening = player.skip_to_evening()
  expect evening.contains("☆☆☆☆") and evening.contains("You greeted enough neighbors: 3 of 1.")
}

fn Player.turn_to_stone(edit self, name: Str) -> Text {
  @edit_today((edit today) => day.stand_beside_her(edit today, name))
  @press("k").text()
}

// Presses a key that starts a day, and sets out into dry and empty streets.
fn Player.set_out(edit self, key: Str = "") -> Text {
  _ = @press(key)
  @edit_today(day.clear_streets)
  @press("\r").text()
}

test "friends last the week, unless they're turned to stone, and a second try brings them back" {
  var player = Player()
  _ = player.set_out()
  for name in ["Ida", "Gus"] { _ = player.greet(name) }
  expect player.turn_to_stone("Ida").contains("Hellos 1 of 1")
  expect player.skip_to_evening().contains("Your friends: Gus.")

  _ = player.set_out("\r")
  _ = player.greet("Agnes")
  _ = player.turn_to_stone("Gus")
  expect player.game().friends() == ["Agnes"]

  // She tries again from the middle of the day, or from its evening.
  if each(false, true) {
    _ = player.press("q")
  } else {
    expect player.skip_to_evening().contains("Your friends: Agnes.")
  }

  expect player.set_out("r").contains("Hellos 0 of 2")
  expect player.skip_to_evening().contains("Your friends: Gus.")

  for weekday in [Weekday.wednesday, :thursday, :friday] {
    _ = player.set_out("\r")
    if weekday is :wednesday { _ = player.greet("Ida") }
    evening = player.skip_to_evening()
    expect evening.contains("Your friends: Gus, Ida.")
    expect evening.contains("Miss Tansy, Gus and Ida come to your party") == (weekday is :friday)
  }
}

test "a game that starts on Friday has no friends, so only Miss Tansy comes" {
  var player = Player(:friday)
  evening = player.skip_to_evening()
  expect evening.contains("You have no friends yet.") and evening.contains("Only Miss Tansy comes")
}

// What a square of the map shows, which she has to be remembering and not seeing.
fn Screen.memory_at(self, x: grid.Column, y: grid.Row) -> Text {
  expect @is_dim.at(Spot { x, y })
  @text_at(Spot { x, y })
}

test "at a second try she remembers Miss Tansy, but not Ida, or a keeper that she has never seen" {
  var player = Player(:monday, 2)
  expect player.read_after("wwaaaaaaaa").marks.at(Spot { x: 3, y: 12 }) is :figure('I', _)
  morning = player.read_after("qr\r")
  expect morning.memory_at(4, 8) == "T↑" and morning.text_at(Spot { x: 3, y: 12 }) == "· "
  expect morning.marks.at(shops.Shop.bakery.keeper_at) is :unseen
  expect player.read_after("ewwaaaaaaaaa  e").memory_at(4, 8) == "T↑"
}

test "a keeper that she last saw as a statue is remembered awake, and facing as they do at ten" {
  var player = Player(:monday, 2)
  statue = player.read_after("wwaaaaaaaaqr\rewwaaaaaaaaa  ed")
  expect statue.marks.at(Spot { x: 4, y: 8 }) == :figure('T', :statue)
  expect player.read_after("qr\r").memory_at(4, 8) == "T←"
}

test "she remembers Mr Penny as she last saw him, night after night" {
  var player = Player()
  player.edit_today((edit today) => { day.set_basilisk(edit today, pose(3, 15, :east)) })

  expect player.read_after("  ").text_at(Spot { x: 3, y: 17 }) == "P→"
  for weekday in [Weekday.tuesday, :wednesday] {
    _ = player.skip_to_evening()
    morning = player.read_after("\r\r")
    expect morning.text.contains("{weekday.title} 10:00") and morning.memory_at(3, 17) == "P→"
  }
}
