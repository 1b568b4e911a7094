// What the screen shows, and what each key does.
import extra/term_ui as ui
import extra/tui { Key, Style }
import ./day { Action, Day }
import ./grid
import ./map_view

const page = Style { color: :numbered(252), background: :numbered(16) }

// One hand walks and the other looks.
const action_keys: List<(Key, Action)> = [
  (:char('w'), :step(:north)),
  (:char('a'), :step(:west)),
  (:char('s'), :step(:south)),
  (:char('d'), :step(:east)),
  (:up, :face(:north)),
  (:left, :face(:west)),
  (:down, :face(:south)),
  (:right, :face(:east)),
  (:char('i'), :face(:north)),
  (:char('j'), :face(:west)),
  (:char('k'), :face(:south)),
  (:char('l'), :face(:east)),
  (:char('e'), :toggle_eyes),
  (:char(' '), :wait),
]

// This runs several times for each key, so it changes the state only inside a handler.
pub fn show(edit today: Day) {
  ui.column(height: :fill, style: page, () => {
    ui.label(day.clock_time(today.beat))
    ui.canvas(:fixed(map_view.columns), :fixed(grid.height), (edit frame) => {
      map_view.draw(edit frame, today.memory, today.basilisk, today.gaze())
    })
  })

  for (key, action) in action_keys {
    if ui.is_pressed(key) { today.play(action) }
  }

  if ui.is_pressed(:char('q')) { ui.quit() }
}
