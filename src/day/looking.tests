import ../grid { pose }
import ../memory { Figure }

test "she sees what a turn brings into view, with no time passing" {
  var today = day_with_gus(pose(9, 12, :north), pose(9, 13, :east))
  today.play(:toggle_eyes)
  expect not today.memory.figures.any(figure => figure.initial == 'G')
  today.play(:face(:east))
  expect today.memory.figures.has(Figure {
    initial: 'G',
    at: today.named("Gus").pose.at,
    shape: :person(:east),
  })
}

test "if she's watching a statue at evening, she sees it wake" {
  var today = day_with_gus(pose(5, 12, :east), pose(9, 12, :west))
  today.play(:toggle_eyes)
  expect today.memory.figures.any(figure => figure.shape is :statue)
  while not today.is_over { today.play(:wait) }
  expect today.memory.figures.has(Figure {
    initial: 'G',
    at: today.named("Gus").pose.at,
    shape: :person(:west),
  })
}
