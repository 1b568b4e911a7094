// What the screen shows, and what each key does.
import extra/term_ui as ui
import extra/tui { Key, Run, Style }
import ./day { Action }
import ./grid
import ./map_view
import ./news
import ./pages { Page }
import ./sidebar
import ./story { Weekday }
import ./styles { good, heading, plain, quiet }
import ./week { Week }

const min_columns = 80
const min_rows = 24

// One hand walks and the other looks.
const action_keys: List<(Key, Action)> = [
  (:char('w'), :step(:north)),
  (:char('a'), :step(:west)),
  (:char('s'), :step(:south)),
  (:char('d'), :step(:east)),
  (:up, :face(:north)),
  (:left, :face(:west)),
  (:down, :face(:south)),
  (:right, :face(:east)),
  (:char('i'), :face(:north)),
  (:char('j'), :face(:west)),
  (:char('k'), :face(:south)),
  (:char('l'), :face(:east)),
  (:char('e'), :toggle_eyes),
  (:char(' '), :wait),
  (:char('g'), :call),
]

pub type App {
  game: Week,
  pages_open: List<Page>,  // Only the last one shows, and closing it uncovers the one before.
}

// On the first day, the help follows the morning's note.
pub fn App.new(take game: Week) -> App {
  App { pages_open: if game.weekday is :monday { [:help, :morning] } else { [:morning] }, game }
}

// The evening's page isn't opened or closed. It's under any others for as long as the day is over.
fn App.top_page(self) -> Page? {
  @pages_open.last() else if @game.today.is_over { :evening } else { none }
}

fn App.close_page(edit self) { _ = @pages_open.pop() }

// Help that she hasn't yet closed is still there after the morning's note.
fn App.begin(edit self, weekday: Weekday) {
  @game.begin(weekday)
  @pages_open.retain(page => page is :help)
  @pages_open.push(:morning)
}

// This runs several times for each key, so it changes the state only inside a handler.
pub fn show(edit app: App) {
  ui.column(height: :fill, style: plain, () => ui.with_size((columns, rows) => {
    if columns < min_columns or rows < min_rows {
      ui.text("The town needs a terminal of {min_columns} by {min_rows}. Enlarge it, or press q.")
      if ui.is_pressed(:char('q')) { ui.quit() }
    } else {
      margins = ((columns - min_columns) / 2, (rows - min_rows) / 2)
      ui.column(padding: margins, () => board(app.game))
      controls(edit app)
    }
  }))
}

fn controls(edit app: App) {
  page = app.top_page() else return handle_keys(edit app, none)

  // While a dialog is open, only the keys that are handled inside it count.
  title = pages.title(page, app.game)
  ui.dialog(title, title, width: :fixed(min_columns), () => {
    pages.show(page, app.game)
    handle_keys(edit app, page)
  })
}

fn handle_keys(edit app: App, page: Page?) {
  match page {
    none => {
      for (key, action) in action_keys {
        if ui.is_pressed(key) { app.game.play(action) }
      }

      if ui.is_pressed(:char('?')) { app.pages_open.push(:help) }
    }
    :morning => if is_dismissed() { app.close_page() }
    :help => if is_dismissed() or ui.is_pressed(:char('?')) { app.close_page() }
    :evening => {
      // Space doesn't close this one, since the player may be holding it down as evening falls.
      if ui.is_pressed(:enter) {
        if app.game.tomorrow() is some(weekday) { app.begin(weekday) } else { ui.quit() }
      }

      if ui.is_pressed(:char('r')) { app.begin(app.game.weekday) }
    }
    :leaving => {
      if ui.is_pressed(:char('y')) { ui.quit() }
      if ui.is_pressed(:char('n')) or is_dismissed() { app.close_page() }
      if ui.is_pressed(:char('r')) { app.begin(app.game.weekday) }
    }
  }

  // q is next to the keys for walking, so it asks first.
  if page != :leaving and ui.is_pressed(:char('q')) { app.pages_open.push(:leaving) }
}

fn is_dismissed() -> Bool {
  ui.is_pressed(:enter) or ui.is_pressed(:escape) or ui.is_pressed(:char(' '))
}

fn board(game: Week) {
  today = game.today
  eyes = if today.has_eyes_open { "Eyes open" } else { "EYES SHUT" }
  ui.styled_text([
    Run { text: "The Considerate Basilisk".pad_end(40), style: heading },
    Run { text: "{game.weekday.title} {day.clock_time(today.beat)}  ".pad_start(18) },
    Run { text: eyes, style: Style { ..good, reverse: not today.has_eyes_open } },
  ])
  ui.row(height: :fixed(grid.height), gap: 2, () => {
    ui.canvas(:fixed(map_view.columns), :fill, (edit frame) => map_view.draw(edit frame, today))
    ui.column(width: :fill, () => sidebar.show(today))
  })

  ui.column(height: :fixed(news.rows), () => news.show(today))
  ui.label("wasd step  arrows look  e eyes  Space wait or listen  g hello  ? help  q quit", quiet)
}
