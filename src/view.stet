// What the screen shows, and what each key does.
import extra/term_ui as ui
import extra/tui { Key, Run, Style }
import ./day { Action }
import ./grid
import ./map_view
import ./news
import ./pages
import ./sidebar
import ./story { Weekday }
import ./styles { good, heading, plain, quiet }
import ./week { Week }

const min_columns = 80
const min_rows = 24

// One hand walks and the other looks.
const action_keys: List<(Key, Action)> = [
  (:char('w'), :step(:north)),
  (:char('a'), :step(:west)),
  (:char('s'), :step(:south)),
  (:char('d'), :step(:east)),
  (:up, :face(:north)),
  (:left, :face(:west)),
  (:down, :face(:south)),
  (:right, :face(:east)),
  (:char('i'), :face(:north)),
  (:char('j'), :face(:west)),
  (:char('k'), :face(:south)),
  (:char('l'), :face(:east)),
  (:char('e'), :toggle_eyes),
  (:char(' '), :wait),
  (:char('g'), :call),
]

pub type App {
  game: Week,
  is_morning: Bool = true,
  is_reading_help: Bool,
  is_leaving: Bool = false,
}

// On the first day, the help follows the morning's note.
pub fn App.new(take game: Week) -> App { App { is_reading_help: game.weekday is :monday, game } }

// This runs several times for each key, so it changes the state only inside a handler.
pub fn show(edit app: App) {
  ui.column(height: :fill, style: plain, () => ui.with_size((columns, rows) => {
    if columns < min_columns or rows < min_rows {
      ui.text("The town needs a terminal of {min_columns} by {min_rows}. Enlarge it, or press q.")
      if ui.is_pressed(:char('q')) { ui.quit() }
    } else {
      margins = ((columns - min_columns) / 2, (rows - min_rows) / 2)
      ui.column(padding: margins, () => board(app.game))
      controls(edit app)
    }
  }))
}

fn controls(edit app: App) {
  if app.is_leaving {
    leaving_dialog(edit app)
  } else if app.is_morning {
    box(app.game.weekday.title, "Enter set out", () => {
      pages.morning(app.game)
      if is_dismissed() { app.is_morning = false }
      if ui.is_pressed(:char('q')) { app.is_leaving = true }
    })
  } else if app.is_reading_help {
    box("How to be considerate", "Enter play      (This game's seed is {app.game.seed}.)", () => {
      pages.help()
      if is_dismissed() or ui.is_pressed(:char('?')) { app.is_reading_help = false }
      if ui.is_pressed(:char('q')) { app.is_leaving = true }
    })
  } else if app.game.today.is_over {
    evening_dialog(edit app)
  } else {
    for (key, action) in action_keys {
      if ui.is_pressed(key) { app.game.play(action) }
    }

    if ui.is_pressed(:char('?')) { app.is_reading_help = true }
    if ui.is_pressed(:char('q')) { app.is_leaving = true }
  }
}

fn is_dismissed() -> Bool {
  ui.is_pressed(:enter) or ui.is_pressed(:escape) or ui.is_pressed(:char(' '))
}

fn App.begin(edit self, weekday: Weekday) {
  @game.begin(weekday)
  (@is_morning, @is_leaving) = (true, false)
}

// Space doesn't close this one, since the player may be holding it down as evening falls.
fn evening_dialog(edit app: App) {
  tomorrow = app.game.tomorrow()
  keys = "Enter {if tomorrow is none { "finish" } else { "sleep" }}   r try the day again"
  box("{app.game.weekday.title} evening", keys, () => {
    pages.evening(app.game)
    if ui.is_pressed(:enter) {
      if tomorrow is some(weekday) { app.begin(weekday) } else { ui.quit() }
    }

    if ui.is_pressed(:char('r')) { app.begin(app.game.weekday) }
    if ui.is_pressed(:char('q')) { app.is_leaving = true }
  })
}

// q is next to the keys for walking, so it asks first.
fn leaving_dialog(edit app: App) {
  box("Leave town?", "y quit   n stay   r try the day again", () => {
    ui.text("Nothing is saved, so your friends and stars aren't kept.")
    ui.column(() => {
      ui.text("To come back to this morning's crowd and puddles, start with:")
      ui.label("--day {app.game.weekday.name} --seed {app.game.seed}", heading)
    })

    if ui.is_pressed(:char('y')) { ui.quit() }
    if ui.is_pressed(:char('n')) or is_dismissed() { app.is_leaving = false }
    if ui.is_pressed(:char('r')) { app.begin(app.game.weekday) }
  })
}

fn box(title: Str, keys: Str, contents: fn()) {
  ui.dialog(
    title,
    title,
    width: :fixed(min_columns),
    () => ui.column(gap: 1, padding: (1, 0), style: plain, () => {
      contents()
      ui.label(keys, quiet)
    }),
  )
}

fn board(game: Week) {
  today = game.today
  eyes = if today.has_eyes_open { "Eyes open" } else { "EYES SHUT" }
  ui.styled_text([
    Run { text: "The Considerate Basilisk".pad_end(40), style: heading },
    Run { text: "{game.weekday.title} {day.clock_time(today.beat)}  ".pad_start(18) },
    Run { text: eyes, style: Style { ..good, reverse: not today.has_eyes_open } },
  ])
  ui.row(height: :fixed(grid.height), gap: 2, () => {
    ui.canvas(:fixed(map_view.columns), :fill, (edit frame) => map_view.draw(edit frame, today))
    ui.column(width: :fill, () => sidebar.show(today))
  })

  ui.column(height: :fixed(news.rows), () => news.show(today))
  ui.label("wasd step  arrows look  e eyes  Space wait or listen  g hello  ? help  q quit", quiet)
}
