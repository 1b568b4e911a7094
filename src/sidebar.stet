// The column beside the map: her list, the keeper before her or a legend, the walker in her gaze,
// and what she hears.
import extra/term_ui as ui
import extra/tui { Run }
import ./day { Day, Prospect }
import ./errands { Errand }
import ./grid { Pose }
import ./map_view { Glyph, arrow, figure_glyph, tile_glyph }
import ./shops { Shop }
import ./styles { alarm, good, heading, quiet }

pub fn show(today: Day) {
  ui.label("Errands", heading)
  for errand in today.errands { errand_line(today, errand) }
  has_enough = today.has_enough_hellos()
  ui.label(
    "Hellos {today.hellos().size} of {today.hellos_wanted}",
    if has_enough { good } else { heading },
  )
  if today.has_nothing_left_to_do() and has_enough { ui.label("  Now go home ⌂", heading) }
  ui.label("")

  if Shop.all.first_where(shop => shop.mat == today.basilisk.at) is some(here)
      and not today.is_keeper_stone(here) {
    keeper(today, here)
  } else {
    legend()
  }

  ui.spacer()
  if today.walker_in_gaze() is some((name, prospect)) { walker(name, prospect) }
  if not today.victims.is_empty() { ui.label("Turned to stone: {today.victims.size}", alarm) }
  footsteps = today.footsteps()
  if not footsteps.is_empty() {
    ui.label("Footsteps near: {footsteps.map(arrow).join("")}", heading)
  }
}

fn errand_line(today: Day, errand: Errand) {
  if errand.is_done() {
    ui.label("✓ {errand.item}", good)
  } else if today.can_still_do(errand) {
    ui.label("· {errand.shop.sign.pad_end(7)}{errand.shop.quarter}")
  } else {
    ui.label("✗ no {errand.item}", alarm)
  }
}

// She can tell from a keeper's voice which way they're turning, even with her eyes shut. They're in
// just as much danger when they have nothing to tell her.
fn keeper(today: Day, shop: Shop) {
  chat = today.errands.first_where(errand => errand.shop == shop and not errand.is_done())
  next_glance = day.keeper_facing(shop, today.beat + 1)
  ui.label(shop.keeper, heading)
  if chat is some(errand) {
    ui.label("Chat      {meter(errand.lines_heard, errand.lines.size)}")
    ui.label("Patience  {meter(errands.patience - errand.silence, errands.patience)}")
  }

  ui.label("Facing {arrow(day.keeper_facing(shop, today.beat))}  next {arrow(next_glance)}")
  if today.gaze_target() == Pose { at: shop.keeper_at, facing: next_glance } {
    ui.text("About to catch your eye! Look elsewhere.", alarm)
  } else if chat is none {
    ui.text("Nothing to get here. Look away as you go.", quiet)
  } else if today.gaze_rests_on(shop.keeper_at) {
    ui.text("Space to listen.", good)
  } else {
    ui.text("Rest your gaze on them, but not on their face.", quiet)
  }
}

fn walker(name: Str, prospect: Prospect) {
  match prospect {
    :too_far => ui.text("{name} is\ntoo far to hear.", quiet)
    :would_meet_eye => ui.text("Don't call! {name}\nwould meet your eye.", alarm)
    :already_greeted => ui.text("{name} has been\ngreeted today.", quiet)
    :someone_may_cut_in => ui.text("You see {name}, but\nsomeone may cut in.", alarm)
    :would_greet => ui.text("You see {name}.\ng will greet them.", good)
  }
}

fn meter(filled: Size, total: Size) -> Text { "●".repeat(filled) + "○".repeat(total - filled) }

fn legend() {
  entries: List<(Glyph, Str)> = [
    (map_view.basilisk_glyph(:north, true), "you"),
    (tile_glyph(:home), "home"),
    (figure_glyph('A', :person(:east)), "person"),
    (figure_glyph('A', :statue), "statue"),
    (tile_glyph(:window(:rising)), "window"),
    (tile_glyph(:puddle(:rising)), "puddle"),
    (figure_glyph('A', :mirror(:rising)), "mirror"),
    (tile_glyph(:flowers), "flowers"),
    (tile_glyph(:door), "door"),
    (tile_glyph(:mat), "shop mat"),
    (tile_glyph(:belfry), "belfry"),
    (tile_glyph(:kennel), "dog"),
  ]
  for row in entries.chunks(2) {
    var runs = List<Run>()
    for (glyph, meaning) in row {
      runs.extend([glyph.run(), Run { text: " {meaning.pad_end(8)}", style: quiet }])
    }

    ui.styled_text(runs, wraps: false)
  }
}
