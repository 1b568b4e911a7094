// What the boxes over the map say.
import extra/term_ui as ui
import extra/tui { Run }
import ./map_view
import ./story
import ./styles { alarm, good, heading, plain, quiet }
import ./week { Week }
import ./wording

pub type Page = morning | help | evening | leaving

pub fn title(page: Page, game: Week) -> Text {
  match page {
    :morning => game.weekday.title
    :help => "How to be considerate"
    :evening => "{game.weekday.title} evening"
    :leaving => "Leave town?"
  }
}

pub fn show(page: Page, game: Week) {
  ui.column(gap: 1, padding: (1, 0), style: plain, () => {
    match page {
      :morning => morning(game)
      :help => help(game)
      :evening => evening(game)
      :leaving => leaving(game)
    }
  })
}

fn morning(game: Week) {
  ui.text(story.morning_note(game.weekday))
  items = game.today.errands.map(errand => errand.item)
  ui.text("On your list: {items.join(", ")}. Be home by six.", heading)
  ui.text(
    "Say hello to {game.today.hellos_wanted.with_noun("neighbor", "neighbors")} on your way.",
    heading,
  )
  ui.label("Enter set out", quiet)
}

fn evening(game: Week) {
  (today, friends) = (game.today, game.friends())
  missed = today.errands.filter(errand => not errand.is_done()).map(errand => errand.item)
  ui.column(() => {
    outcome(missed.is_empty(), "You got everything.", "You went without: {missed.join(", ")}.")
    outcome(
      today.victims.is_empty(),
      "Nobody was turned to stone.",
      "Waking up stiff, and a little cross: {today.victims.join(", ")}.",
    )
    outcome(
      today.was_home_in_time,
      "You were home by six.",
      "Six o'clock came before you were done.",
    )
    hellos = "{today.hellos().size} of {today.hellos_wanted}"
    outcome(
      today.has_enough_hellos(),
      "You greeted enough neighbors: {hellos}.",
      "You greeted too few neighbors: {hellos}.",
    )
    ui.text(
      if friends.is_empty() {
        "You have no friends yet."
      } else {
        "Your friends: {friends.join(", ")}."
      }
    )
  })

  ui.column(() => {
    for weekday, stars in game.stars {
      ui.label("{weekday.title.pad_end(11)}{wording.stars_text(stars)}", heading)
    }
  })

  is_last_day = game.tomorrow() is none
  if is_last_day { ui.text(wording.verdict(game.stars, friends)) }
  ui.label("Enter {if is_last_day { "finish" } else { "sleep" }}   r try the day again", quiet)
}

fn outcome(went_well: Bool, praise: Str, regret: Str) {
  if went_well { ui.text(praise, good) } else { ui.text(regret, alarm) }
}

fn help(game: Week) {
  topic(
    "Your gaze",
    "is the gold line. Anyone who faces back along it turns to stone. Windows, puddles and "
      + "mirrors bend it, and people turn toward noises.",
  )
  topic(
    "w a s d",
    "take a step, without turning you. The town moves when you do. If you bump into someone, "
      + "try the step again, and they'll let you by.",
  )
  topic("Arrows", "or i j k l turn you, and take no time. What's dim on the map is only a memory.")
  topic(
    "e",
    "shuts or opens your eyes. With them shut you're harmless, but you walk at half speed, "
      + "and the map stays as you last saw it. The town doesn't.",
  )
  topic(
    "Space",
    "waits, or on a shop's red mat, listens. Keepers talk only while your gaze rests on them, "
      + "directly or in a mirror. Watch where they'll face next, and change mirrors or shut your "
      + "eyes in time.",
  )
  topic(
    "g",
    "calls hello, and walkers within ten squares turn to you. One straight ahead would meet "
      + "your eye, so greet them in a reflection.",
  )
  ui.styled_text([
    map_view.flagged(map_view.unseen_glyph()).run(),
    Run { text: " This highlight flags where you just heard a sneeze, bark or cuckoo." },
  ])
  ui.label("Enter play      (This game's seed is {game.seed}.)", quiet)
}

fn topic(subject: Str, explanation: Str) {
  ui.styled_text([Run { text: subject, style: heading }, Run { text: " {explanation}" }])
}

fn leaving(game: Week) {
  ui.text("Nothing is saved, so your friends and stars aren't kept.")
  ui.column(() => {
    ui.text("To come back to this morning's crowd and puddles, start with:")
    ui.label("--day {game.weekday.name} --seed {game.seed}", heading)
  })

  ui.label("y quit   n stay   r try the day again", quiet)
}
