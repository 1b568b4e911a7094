// The rows under the map, which tell what has just happened.
import extra/term_ui as ui
import extra/tui { Style }
import ./day { Day, Event }
import ./noise { Noise }
import ./styles { alarm, good, heading, plain }
import ./wording

pub const rows = 3

pub fn show(today: Day) {
  for events in fit_to_rows(today.news) {
    sentences = events.map(event => wording.event_text(event, today.basilisk.at))
    ui.label(sentences.join(" "), style_for(events[0]))
  }
}

// Returns the events that each row tells of. Any that there's no room for are left out.
fn fit_to_rows(events: [Event]) -> List<List<Event>> {
  ranked = events.sorted_by(rank)
  var shown: List<List<Event>> = ranked.first_items(rows).map(event => [event])

  // One call can make a statue, lose a keeper's thread and end as the belfry creaks. Then its
  // outcome shares the creak's row.
  if ranked[shown.size..].has(:greeted_nobody)
      and edit shown.first_where(row => row.has(:bell_creaked)) is some(creak_row) {
    creak_row.push(:greeted_nobody)
  }

  shown
}

// The lowest rank comes first, so it's the last to be crowded out.
table rank(event: Event) -> Int {
  :petrified(_, _) or :lost_thread(_) => 0
  :said(_, _) or :greeted(_)          => 1
  :bell_creaked                       => 2
  :received(_) or :greeted_nobody     => 3
  :bumped(_) or :gave_way(_) or :moved_statue(_) or :felt_wall or :home_too_soon => 4
  :heard(Noise { sound: :bell, .. })  => 5
  :heard(_)                           => 6
}

table style_for(event: Event) -> Style {
  :petrified(_, _) or :lost_thread(_) or :bell_creaked => alarm
  :received(_)                                  => good
  :heard(_)                                     => heading
  :said(_, _) or :greeted(_) or :greeted_nobody => plain
  :bumped(_) or :gave_way(_) or :moved_statue(_) or :felt_wall or :home_too_soon => plain
}
