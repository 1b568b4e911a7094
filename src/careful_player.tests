// A player for tests. It tries each move on a copy of the day before it makes it.
import ./day { Action, Day }
import ./grid { Direction, Spot }
import ./town

// The steps to `goal` from each square that leads there.
pub fn steps_to(goal: Spot) -> Map<Spot, Int> {
  var steps = Map.of_pairs([(goal, 0)]), queue = Deque<(Spot, Int)>()
  queue.push_back((goal, 0))
  while queue.pop_front() is some((spot, count)) {
    for way in Direction.all {
      if spot.next(way) is some(next) and town.dry.at(next).is_walkable() and not steps.has(next) {
        steps[next] = count + 1
        queue.push_back((next, count + 1))
      }
    }
  }

  steps
}

// Returns none if anybody would be turned to stone or bumped into.
fn rehearse(take today: Day, actions: [Action]) -> Day? {
  for action in actions {
    today.play(action)
    if today.news.any(event => event is :petrified(_, _) | :bumped(_)) { return none }
  }

  today
}

fn looking(today: Day, way: Direction, then: Action) -> List<Action> {
  if today.has_eyes_open { [:face(way), then] } else { [:face(way), :toggle_eyes, then] }
}

// From here, windows show her two streets.
const lookout = Spot { x: 11, y: 11 }

// Returns actions that would add to her hellos, if there are any.
fn greeting(today: Day) -> List<Action>? {
  Direction.all.map(facing => looking(today, facing, :call)).first_where(actions => {
    rehearse(today, actions) is some(after) and after.hellos().size > today.hellos().size
  })
}

// Returns actions that take one beat: a hello that she needs, a line heard, a step nearer, or else
// a wait with shut eyes.
pub fn next_actions(today: Day, is_sociable: Bool = true) -> List<Action> {
  here = today.basilisk.at
  wants_hello = is_sociable and not today.has_enough_hellos()
  if wants_hello and greeting(today) is some(actions) { return actions }

  mats = today.errands.filter(errand => not errand.is_done()).map(errand => errand.shop.mat)
  goal = mats.min_by(mat => here.distance(mat)) else if wants_hello { lookout } else { town.home }
  steps = steps_to(goal)
  remaining = steps.get(here) else panic("the town is connected")
  for facing in Direction.all {
    if here == goal {
      actions = looking(today, facing, :wait)
      after = rehearse(today, actions) else continue
      if after.news.any(event => event is :said(_, _)) { return actions }
    }

    for way in Direction.all {
      if here.next(way) is some(next) and steps.get(next) == remaining - 1 {
        actions = looking(today, facing, :step(way))
        if rehearse(today, actions) is not none { return actions }
      }
    }
  }

  if today.has_eyes_open { [:toggle_eyes, :wait] } else { [:wait] }
}
