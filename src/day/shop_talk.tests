import ../story
import ../view { Player, player_at }

test "she hears a keeper out by changing mirrors as the keeper turns" {
  var today = day_at_bakery(:north)
  today.play(:wait)
  expect today.news == [:said(:bakery, "One.")]
  today.play_all([:face(:west), :wait, :face(:east), :wait])
  expect today.news == [:said(:bakery, "Three."), :received("buns")]
  expect today.errands[0].is_done()
}

test "a keeper won't talk to her back, to her eyelids or across the shop" {
  var today = day_at_bakery(:north)
  today.play_all([each<Action>(:face(:south), :toggle_eyes, :step(:west)), :wait])
  expect today.errands[0].lines_heard == 0
}

test "a keeper waits four beats for her, and no more" {
  var today = day_at_bakery(:north)
  today.play_all([:wait, :toggle_eyes, :wait, :wait, :wait, :wait])
  expect today.errands[0].lines_heard == 1
  today.play(:wait)
  expect today.errands[0].lines_heard == 0 and today.news == [:lost_thread(:bakery)]
}

test "a call isn't listening, even with her gaze on the keeper" {
  var today = day_at_bakery(:north)
  today.play_all([:wait, :face(:west), :call])
  expect today.errands[0].lines_heard == 1 and today.errands[0].silence == 1
}

test "a keeper's patience runs down while she calls out" {
  var today = day_at_bakery(:north)
  set_errands(edit today, story.plan(:monday).errands)
  var player = player_at(today)
  before = player.press(" e").text()
  expect before.contains("Chat      ●○○○") and before.contains("Patience  ●●●●")
  after = player.press("g").text()
  expect after.contains("Chat      ●○○○") and after.contains("Patience  ●●●○")
}

test "a keeper who turns to stone says no more" {
  var today = day_at_bakery(:north)
  today.play_all([:wait, :wait])
  expect today.news == [:petrified("Mrs Bloomer", false)]
  while not today.is_over { today.play(:wait) }
  expect today.errands[0].lines_heard == 1 and not today.was_home_in_time
}

test "a keeper who turns to stone on the stroke of six doesn't get a last word in" {
  var today = day_at_bakery(:east)
  today.beat = evening - 1
  today.play(:wait)
  expect today.victims == ["Mrs Bloomer"] and today.errands[0].lines_heard == 0
}

test "a keeper's glance is always as foretold" (seed: u64, actions: List<Action>) {
  var today = busy_day(seed)
  for action in actions {
    today.play(action)
    for person in today.crowd {
      if person.shop is some(shop) and not person.is_stone and not today.is_over {
        expect person.pose == Pose { at: shop.keeper_at, facing: keeper_facing(shop, today.beat) }
      }
    }
  }
}

table paths_to_keeper(shop: Shop) -> Int {
  :bakery or :hats => 3
  :tea or :clocks  => 2
  :post            => 1
}

test "staring at a keeper by any path turns them to stone before long" {
  shop = each(Shop.all)
  expect town.dry.at(shop.mat) is :mat and town.dry.at(shop.keeper_at) is :floor

  fatal_ways = Direction.all.count(facing => {
    var today = quiet_day()
    today.basilisk = Pose { at: shop.mat, facing }
    for _ in 0..8 { today.play(:wait) }
    today.crowd[Int(shop)].is_stone
  })

  expect fatal_ways == paths_to_keeper(shop)
}

test "a keeper who has just said their last line can't catch her eye without warning" {
  var player = Player()
  while not player.play_carefully().contains("Into the basket: stamps") {}

  var before = ""
  while player.today().victims.is_empty() {
    before = player.press("").text()
    _ = player.press(" ")
  }

  expect player.today().victims == ["Mr Penny"]
  expect before.contains("About to catch")
}

// Returns a way to look at the keeper that's safe both now and at their next glance.
fn Day.safe_way_to_look(self, shop: Shop) -> Direction? {
  Direction.all.first_where(facing => {
    @scene().target(Pose { at: shop.mat, facing }) is some(target)
      and target.at == shop.keeper_at
      and target.facing != keeper_facing(shop, @beat)
      and target.facing != keeper_facing(shop, @beat + 1)
  })
}

test "knowing a keeper's next glance is enough to hear them out, whenever she arrives" {
  (shop, allowed_beats) = (each(Shop.all), 20)
  errand = Errand(shop, "things", "1\n2\n3\n4\n5")
  for arrival in 1..evening - allowed_beats {
    var today = Day.new(Plan { errands: [errand] }, Memory(), random.new(1))
    (today.basilisk.at, today.beat) = (shop.mat, arrival - 1)
    today.play_all([:toggle_eyes, :wait])
    while not today.errands[0].is_done() {
      expect today.beat < arrival + allowed_beats
      if today.safe_way_to_look(shop) is some(way) {
        today.play_all([:face(way), :toggle_eyes, :wait, :toggle_eyes])
      } else {
        today.play(:wait)
      }
    }

    expect today.victims.is_empty()
  }
}
