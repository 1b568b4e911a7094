# The Considerate Basilisk

A full-screen terminal game. You're a well-meaning basilisk, new in town, and anyone who meets your eye turns to stone until evening. Run five days of errands among windows, puddles and carried mirrors, and see who comes to your housewarming.

    stet build
    tmp/main                          # a new week
    tmp/main --day friday --seed 7    # one particular Friday

It needs a terminal of at least 80 by 24, and looks best in 256 colors. It saves nothing.

## Playing

| Key | What it does |
|-|-|
| `w` `a` `s` `d` | Step, without turning |
| Arrows, or `i` `j` `k` `l` | Turn, without stepping |
| `e` | Shut or open your eyes |
| Space | Wait, or on a shop's red mat, listen |
| `?` | Help |
| `q` | Quit, or try the day again |

- **Your gaze** is the gold line. You can look at people and they can look at you, but not both at once.
- **The town moves** when you step or wait. People turn toward splashes, sneezes, the dog and the hourly bell.
- **With your eyes shut** you're harmless, but you walk at half speed, by a map that's going out of date.
- **Keepers** talk only while your gaze rests on them. The sidebar says where they'll face next, so change mirrors or shut your eyes in time. Ignore one for too long, and they start again.
- **Each day has three stars:** for getting everything, for harming nobody, and for being home by six.

## What's proved

- While a day lasts, each move turns to stone exactly those who then face her open eyes along one path of sight. What stops or bends a gaze on each square is only tested, and so is the move that ends the day.
- Eye contact is mutual, and the two gazes pass over the same squares, however many reflections there are. Following a gaze always ends, even in a ring of mirrors.
- While her eyes are shut, she harms nobody, and her memory of the town doesn't change. Drawing the map from that memory is only tested, cell by cell.
- When she looks, the people and mirrors that she notes in her field of view are exactly those that are there. Which squares are in that field is only tested.
- A statue stays stone while the day lasts. The day ends by six, and then everybody wakes.
- An errand advances one line at a time, and only while she's on the shop's mat with her eyes open and the keeper isn't stone. Once done, it stays done. That she has to be looking at the keeper is only tested.

## What's only tested

All the rest, including how people walk and turn toward noises, that they go on moving while her eyes are shut, the stars, the screen and the keys.

That a day can be won is tested on ten seeds of each day, by a player that tries each move before making it. A separate test hears out every keeper knowing only what the sidebar tells you.
