// A player for tests of the screen, from any file. It's here because it needs the view's private
// names. The tests themselves are filed by subject.
import extra/tui { Frame }
import ./careful_player
import ./day { Day }
import ./screen_reader { Screen }

// A Session runs the view with no terminal.
pub type Player { app: App, pub session: ui.Session }

// A player who has yet to press a key.
pub fn Player.arriving(take game: Week, size: (Int, Int) = (80, 24)) -> Player {
  Player { app: App(game), session: ui.Session.new(size) }
}

// A player who has read the morning's note and the help.
pub fn Player.playing(take game: Week) -> Player {
  var player = Player.arriving(game)
  _ = player.press("\r\r")
  player
}

pub fn Player.new(weekday: Weekday = :monday, seed: u32 = 1) -> Player {
  Player.playing(Week(seed, weekday))
}

// A player in the middle of this day, which is a Monday.
pub fn player_at(today: Day) -> Player { Player.playing(week.week_at(today)) }

pub fn Player.game(self) -> read Week { @app.game }

pub fn Player.today(self) -> read Day { @app.game.today }

pub fn Player.edit_today(edit self, change: fn(edit Day)) {
  week.edit_today(edit @app.game, change)
}

pub fn Player.press(edit self, keys: Str) -> Frame {
  @session.send_keys(keys, uses_alt: false)
  @session.render((edit provider) => with ui.View = edit provider { show(edit @app) })
}

pub fn Player.read_after(edit self, keys: Str) -> Screen { screen_reader.read(@press(keys)) }

pub fn Player.play_carefully(edit self, is_sociable: Bool = true) -> Text {
  for action in careful_player.next_actions(@today(), is_sociable) {
    (key, _) = action_keys.first_where(((_, bound)) => bound == action) else panic("it has no key")
    @session.send_event(:key(key, :plain))
  }

  @press("").text()
}

pub fn Player.wait_for(edit self, text: Str) {
  while not @press("").text().contains(text) {
    expect not @today().is_over
    _ = @press(" ")
  }
}

pub fn Player.skip_to_evening(edit self) -> Text {
  @edit_today((edit today) => day.set_clock(edit today, day.evening - 1))
  @press("e ").text()
}

pub fn screen_of(today: Day) -> Text {
  var player = player_at(today)
  player.press("").text()
}

pub fn read_day(today: Day) -> Screen {
  var player = player_at(today)
  player.read_after("")
}

pub fn fits_on_a_row(line: Str) -> Bool { line.size <= min_columns }

// Lines of the news that tests of several subjects look for.
pub const bell_warning = "The belfry creaks. Everyone is about to look at it!"
pub const gus_answers = "Gus: \"Afternoon! Or morning. I never look at anything, me.\""
pub const nobody_answers = "Nobody answers your hello."

pub fn news_lines(screen: Str) -> List<Text> {
  screen.lines()[grid.height + 1..grid.height + 1 + news.rows].map(line => Text(line.trim()))
}

pub fn key_for(choice: u8) -> Text { "{"wasdijkl e".char_list()[choice % 10]}" }
