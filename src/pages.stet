// What the boxes over the map say.
import extra/term_ui as ui
import extra/tui { Run }
import ./map_view
import ./story
import ./styles { alarm, good, heading }
import ./week { Week }
import ./wording

pub fn morning(game: Week) {
  ui.text(story.morning_note(game.weekday))
  items = game.today.errands.map(errand => errand.item)
  ui.text("On your list: {items.join(", ")}. Be home by six.", heading)
  ui.text(
    "Say hello to {game.today.hellos_wanted.with_noun("neighbor", "neighbors")} on your way.",
    heading,
  )
}

pub fn evening(game: Week) {
  (today, friends) = (game.today, game.friends())
  missed = today.errands.filter(errand => not errand.is_done()).map(errand => errand.item)
  ui.column(() => {
    outcome(missed.is_empty(), "You got everything.", "You went without: {missed.join(", ")}.")
    outcome(
      today.victims.is_empty(),
      "Nobody was turned to stone.",
      "Waking up stiff, and a little cross: {today.victims.join(", ")}.",
    )
    outcome(
      today.was_home_in_time,
      "You were home by six.",
      "Six o'clock came before you were done.",
    )
    hellos = "{today.hellos().size} of {today.hellos_wanted}"
    outcome(
      today.has_enough_hellos(),
      "You greeted enough neighbors: {hellos}.",
      "You greeted too few neighbors: {hellos}.",
    )
    ui.text(
      if friends.is_empty() {
        "You have no friends yet."
      } else {
        "Your friends: {friends.join(", ")}."
      }
    )
  })

  ui.column(() => {
    for weekday, stars in game.stars {
      ui.label("{weekday.title.pad_end(11)}{wording.stars_text(stars)}", heading)
    }
  })

  if game.tomorrow() is none { ui.text(wording.verdict(game.stars, friends)) }
}

fn outcome(went_well: Bool, praise: Str, regret: Str) {
  if went_well { ui.text(praise, good) } else { ui.text(regret, alarm) }
}

pub fn help() {
  topic(
    "Your gaze",
    "is the gold line. Anyone who faces back along it turns to stone. Windows, puddles and "
      + "mirrors bend it, and people turn toward noises.",
  )
  topic(
    "w a s d",
    "take a step, without turning you. The town moves when you do. If you bump into someone, "
      + "try the step again, and they'll let you by.",
  )
  topic("Arrows", "or i j k l turn you, and take no time. What's dim on the map is only a memory.")
  topic(
    "e",
    "shuts or opens your eyes. With them shut you're harmless, but you walk at half speed, "
      + "and the map stays as you last saw it. The town doesn't.",
  )
  topic(
    "Space",
    "waits, or on a shop's red mat, listens. Keepers talk only while your gaze rests on them, "
      + "directly or in a mirror. Watch where they'll face next, and change mirrors or shut your "
      + "eyes in time.",
  )
  topic(
    "g",
    "calls hello, and walkers within ten squares turn to you. One straight ahead would meet "
      + "your eye, so greet them in a reflection.",
  )
  ui.styled_text([
    map_view.flagged(map_view.unseen_glyph()).run(),
    Run { text: " This highlight flags where you just heard a sneeze, bark or cuckoo." },
  ])
}

fn topic(subject: Str, explanation: Str) {
  ui.styled_text([Run { text: subject, style: heading }, Run { text: " {explanation}" }])
}
