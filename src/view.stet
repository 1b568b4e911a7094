// What the screen shows, and what each key does.
import extra/term_ui as ui
import extra/tui { Key, Run, Style }
import ./day { Action, Day, Event }
import ./grid
import ./map_view
import ./sidebar { alarm, good, heading, quiet }
import ./week { Week }
import ./wording

const min_columns = 80
const min_rows = 24
const news_rows = 3

const page = Style { color: :numbered(252), background: :numbered(16) }

// One hand walks and the other looks.
const action_keys: List<(Key, Action)> = [
  (:char('w'), :step(:north)),
  (:char('a'), :step(:west)),
  (:char('s'), :step(:south)),
  (:char('d'), :step(:east)),
  (:up, :face(:north)),
  (:left, :face(:west)),
  (:down, :face(:south)),
  (:right, :face(:east)),
  (:char('i'), :face(:north)),
  (:char('j'), :face(:west)),
  (:char('k'), :face(:south)),
  (:char('l'), :face(:east)),
  (:char('e'), :toggle_eyes),
  (:char(' '), :wait),
]

// This runs several times for each key, so it changes the state only inside a handler.
pub fn show(edit game: Week) {
  ui.column(height: :fill, style: page, () => ui.with_size((columns, rows) => {
    if columns < min_columns or rows < min_rows {
      ui.text(
        "The town needs a terminal of {min_columns} by {min_rows}. Enlarge it, or press q to quit."
      )
    } else {
      margins = ((columns - min_columns) / 2, (rows - min_rows) / 2)
      ui.column(padding: margins, () => board(game))
      for (key, action) in action_keys {
        if ui.is_pressed(key) { game.play(action) }
      }
    }
  }))

  if ui.is_pressed(:char('q')) { ui.quit() }
}

fn board(game: Week) {
  today = game.today
  eyes = if today.has_eyes_open { "Eyes open" } else { "EYES SHUT" }
  ui.styled_text([
    Run { text: "The Considerate Basilisk".pad_end(40), style: heading },
    Run { text: "{game.weekday.title} {day.clock_time(today.beat)}  ".pad_start(18) },
    Run { text: eyes, style: Style { ..good, reverse: not today.has_eyes_open } },
  ])
  ui.row(height: :fixed(grid.height), gap: 2, () => {
    ui.canvas(:fixed(map_view.columns), :fill, (edit frame) => {
      map_view.draw(edit frame, today.memory, today.basilisk, today.gaze())
    })

    ui.column(width: :fill, () => sidebar.show(today))
  })

  ui.column(height: :fixed(news_rows), () => news(today))
  ui.label("wasd step   arrows look   e eyes   Space wait or listen   ? help   q quit", quiet)
}

// If there's more news than room, what has the lowest rank is shown.
table emphasis(event: Event) -> (Int, Style) {
  :petrified(_, _) or :lost_thread(_) => (0, alarm)
  :said(_, _)                         => (1, page)
  :bell_creaked                       => (2, alarm)
  :received(_)                        => (3, good)
  :bumped(_) or :moved_statue(_) or :felt_wall or :home_too_soon => (4, page)
  :heard(_)                           => (5, heading)
}

fn news(today: Day) {
  for event in today.news.sorted_by(item => emphasis(item).0).first_items(news_rows) {
    ui.label(wording.event_text(event, today.basilisk.at), emphasis(event).1)
  }
}
