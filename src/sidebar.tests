import random
import ./careful_player
import ./day { Plan }
import ./grid { Direction, pose }
import ./memory { Memory }
import ./shops { Shop }
import ./story

pub fn text_for(today: Day) -> Text {
  var session = ui.Session.new((22, grid.height))
  session.render((edit provider) => with ui.View = edit provider { show(today) }).text()
}

// She has walked to the mat through empty streets, and her eyes are still shut.
fn day_on_mat(shop: Shop, list: [Errand]) -> Day {
  var today = Day.new(Plan { errands: copy list }, Memory(), random.new(1))
  today.play(:toggle_eyes)
  steps = careful_player.steps_to(shop.mat)
  while today.basilisk.at != shop.mat {
    way = Direction.all.min_by(way => {
      steps.get(today.basilisk.at.next(way) else return day.evening) else day.evening
    })

    today.play(:step(way else panic("there are four ways")))
  }

  today
}

test "on any mat, the sidebar warns her exactly when a wait would turn the keeper to stone" {
  shop = each(Shop.all)

  // The shop isn't on her list, or has more to say, or has said it all.
  list = each<List<Errand>>([], [Errand(shop, "things", "One.")], [Errand(shop, "things", "")])
  var blind = day_on_mat(shop, list), warnings = 0

  // This takes in every keeper's round of glances, the cuckoo and two bells.
  for _ in 0..60 {
    (now, next) = (day.keeper_facing(shop, blind.beat), day.keeper_facing(shop, blind.beat + 1))
    glances = "Facing {arrow(now)}  next {arrow(next)}"
    expect text_for(blind).contains(glances)

    for way in Direction.all {
      var today = copy blind
      today.play(:face(way))
      today.play(:toggle_eyes)
      shown = text_for(today)
      expect shown.contains(glances) == today.victims.is_empty()
      if not today.victims.is_empty() { continue }

      today.play(:wait)
      expect shown.contains("About to catch") == today.victims.has(shop.keeper)
      expect shown.contains("Space to listen") == today.news.any(event => event is :said(_, _))
      warnings += today.victims.size
    }

    blind.play(:wait)
  }

  expect warnings > 0
}

test "the count of hellos may pass what's wanted, and she's sent home only once she's all done" {
  has_shopping = each(false, true)
  var today = day.day_at_window()
  if has_shopping { day.set_errands(edit today, story.plan(:monday).errands) }
  for count, name in ["Gus", "Ida", "Kit"] {
    shown = text_for(today)
    expect shown.contains("Hellos {count} of 1")
    expect shown.contains("Now go home") == (count >= 1 and not has_shopping)
    day.show_in_window(edit today, name)
    today.play(:call)
  }
}

test "the sidebar fits with five errands, a keeper, a walker, a statue and footsteps" {
  is_done = each(false, true)
  list = story.plan(:friday).errands.map(errand => {
    if is_done { Errand(errand.shop, errand.item, "") } else { errand }
  })

  var today = day.day_with_full_sidebar(list)
  is_on_mat = each(false, true)
  if not is_on_mat { day.set_basilisk(edit today, pose(3, 14, :north)) }
  shown = text_for(today)
  expect not shown.contains("…")
  for words in ["Errands", "Hellos 1 of 1", "Lottie", "meet your eye.", "stone: 1", "near: ↑"] {
    expect shown.contains(words)
  }

  expect shown.contains("Now go home") == is_done
  expect shown.contains(
    if not is_on_mat { "dog" } else if is_done { "as you go." } else { "face." }
  )
}
