# The Considerate Basilisk

A full-screen terminal game. You're a well-meaning basilisk, new in town, and anyone who meets your eye turns to stone until evening. Run five days of errands among windows, puddles and carried mirrors, say hello to the neighbors, and see who comes to your housewarming.

    stet build
    tmp/main                          # a new week
    tmp/main --day friday --seed 7    # one particular Friday

It needs a terminal of at least 80 by 24, and looks best in 256 colors. With `NO_COLOR`, what she sees is bold, and what she only remembers isn't. It saves nothing, but the box for quitting gives the options that bring back the day's crowd and puddles.

## Playing

| Key | What it does |
|-|-|
| `w` `a` `s` `d` | Step, without turning |
| Arrows, or `i` `j` `k` `l` | Turn, without stepping |
| `e` | Shut or open your eyes |
| Space | Wait, or on a shop's red mat, listen |
| `g` | Call out a hello |
| `?` | Help |
| `q` | Quit, or try the day again |

- **Your gaze** is the gold line. You can look at people and they can look at you, but not both at once.
- **A day** runs from 10:00 to 18:00, and the town moves only when you step, wait or call. People turn toward splashes, sneezes, the dog and the hourly bell.
- **A flag** marks where you've just heard a sneeze, a bark or the cuckoo, in view or not, until your next step, bump, wait or call. It's a bright magenta square, or with no colors a reversed one, with `!` in any blanks.
- **If you bump into someone,** try the step again, and they'll change places with you.
- **With your eyes shut** you're harmless, but you walk at half speed, by a map that's going out of date. Its flags stand still too, until you open them.
- **Keepers** talk only while your gaze rests on them. The sidebar says where they'll face next, so change mirrors or shut your eyes in time. Ignore one for too long, and they start again. Overnight you forget where walkers were, but you remember every keeper that you've seen.
- **A hello** turns every walker within ten squares toward you, and greets the one that your gaze then rests on. Someone straight ahead would meet your eye, so catch them in a reflection. The sidebar says what a call would do, and warns you if someone who's too far to hear may cut in.
- **Whoever you greet is your friend** for the rest of the week, and comes to your party, unless you turn them to stone.
- **Each day has four stars:** for getting everything, for harming nobody, for being home by six, and for greeting enough walkers.

## What's proved

The proofs take three things on trust, and only tests check them:
- A gaze bends at each window, puddle and mirror, and the right kinds of ground stop it.
- Distances are counted correctly.
- She turns, and opens or shuts her eyes, only when you tell her to.

**Her gaze**
- While a day lasts, each move turns to stone exactly those who then face her open eyes along one path of sight. With her eyes shut, she harms nobody.
- Her gaze is worked out from the town as it is, with every person and every carried mirror in place.
- Eye contact is mutual, and the two gazes pass over the same squares, however many reflections there are. Following a gaze always ends, even in a ring of mirrors.

**Her memory**
- While her eyes are shut, her memory of the town doesn't change.
- The day begins with a look, and every move with open eyes ends in one, even a turn or the day's last move. The ground, people and mirrors that she then notes in her field of view are exactly those that are there.
- Through a day, what's out of view stays as she remembered it, except for a person or a mirror that she now sees elsewhere. So a look never rubs out something that's still as she saw it. That needs everyone to have their own initial, which is only tested.
- On a new morning, or a second try, she still remembers each keeper that she did before, as she last saw them, and nobody else who's out of view. A keeper's statue is remembered awake, facing as they do at ten. That needs keepers to stay on their squares and have their own initials, which is only tested.
- Her field of view takes in the whole of her gaze, and all that it would reach after a quarter turn. Which other squares are in it is only tested.

**The day**
- Nobody starts the day in her gaze. That's checked every morning, and the town is laid out afresh until it's so.
- A statue stays stone while the day lasts, and moves only if she changes places with it.
- A move takes just the time that it should, unless evening cuts it short. The day ends when its time is up, or as she comes home with every errand done or spoiled, and never sooner. Then everybody wakes, and no move does anything more. That the clock then says six is only tested.
- The day's list of victims starts empty, and each move adds exactly those who have just met her eye and weren't stone. That includes the move that ends the day.
- An errand advances by one line exactly when she listens on the shop's mat, with her open eyes resting on the keeper's square, and the keeper isn't stone after that move. Once done, it stays done. That keepers stay on their squares, and when they start again, are only tested.
- A finished day's stars follow from its errands, its victims, its hellos and whether she was home and done, so a day with a victim never earns all four. No move changes another day's stars.

**The crowd**
- Two tries in a row at a square that she could stand on get her there, unless the day ends first. Turns, blinks, waits, calls and walls in between make no difference, and only someone who isn't stone, or their mirror, can stop the first try. That they do stop it, and where they land when they give way, are only tested.
- No move loses a person or a mirror, changes a mirror's slant, or leaves two things on one square if each had its own. That each has its own in the morning is only tested.
- A walker's own step goes straight ahead, doesn't turn them, and ends on a street. That they never step and turn in the same two minutes, and that someone who's left in a doorway does come out, are only tested.
- She hears footsteps in just the directions where there's a walker within four squares who isn't stone. Each is given as the nearest of north, east, south and west.

**Flags**
- After each move with open eyes, the flags are on exactly the squares of the sneezes, barks and cuckoos in the news, even those that the screen has no room for. While her eyes are shut, no flag comes or goes. A new day, or a second try, starts with none.
- Each noise that she hears as time passes comes from the right place: a sneeze from a walker within eight squares, a bark from the kennel within four, and a cuckoo from the clock within six. That she misses none, that the news invents none, and how long a flag lasts, are only tested.

**Hellos and friends**
- Every walker within ten squares of a call, unless they're stone, stays where they are and turns toward her, whatever else they hear. That they then pause, and that keepers and those further off take no notice, are only tested.
- A call greets exactly those who were in earshot as it began, and on whom her open eyes then rest without meeting theirs. That includes a call that ends the day, and no other move greets anyone.
- Her hellos are those whom she has greeted today and not turned to stone, and nobody counts twice. How many each day wants is only tested.
- While the day lasts, the sidebar is given a walker's name just when her open eyes rest on one who isn't stone. Its advice is right for the town as it stands: they're too far to hear, a call would make them meet her eye, they've been greeted, someone may cut in, or `g` will greet them. Of the last two, it's the warning just when a walker who's too far to hear, and isn't stone, carries a mirror in her gaze or faces a free street or puddle that it crosses.
- When its advice is that `g` will greet someone, a call does greet them, and nobody turns to stone. That needs everyone to have started the day on a square of their own, which is only tested. **No other advice makes a call safe:** even if the walker has been greeted or is too far to hear, someone out of earshot can step into her gaze and turn to stone.
- Her friends are that morning's and those whom she has greeted today, less today's victims, in sorted order. A game begins with none. A new day keeps them, and a second try at a day puts back the morning's.

## What's only tested

The proofs stop short of the screen and the keys. The tests read the map back with their own key to its marks, and check each square against her memory, the gold line against the slants as they're drawn, and that nothing but her own mark changes while her eyes are shut. They check that every kind of ground and figure looks different when it's seen, remembered and never seen, in 256 colors, in 16 and in none, and that a keeper's square that she has seen never looks empty. On every shop's mat, they check that the sidebar warns her exactly when a wait would turn the keeper to stone. They put a walker on each street around her, and check what the screen says of his footsteps and his sneezes, and likewise the way to the dog. They check that other noises leave the bell and its warning on the screen. From many places in a crowd, and with a passer-by anywhere near two long gazes, they check that a call does what the sidebar says. Someone out of earshot may change the outcome, but never of a promised hello. They check that the options in the box for quitting bring back the same town. They check that the fullest sidebar, the help, the box for quitting, each morning's page and Friday evening's page, with any number of friends or victims, fit at 80 by 24. They check that each flag is drawn on its square, covers no mark, and looks like nothing else in 256 colors, in 16 and in none. The rest of the sidebar, the news, the evening's page and the party have examples.

How people choose their way and turn toward noises is only tested too, and so is that they do just the same whether her eyes are shut or open. On every street, the tests check that only a step or a bump within four squares can set the dog off.

That flags change nothing in the town is only tested: five days of random moves go just as they did before there were flags, and in generated crowds a move does the same with a flag on every square.

That a day can be won is tested, and isn't proved:
- A player who knows only what the screen has shown, and not even the plan of the town, earns four stars on six seeds of each day and through four whole weeks. It also harms nobody in the first part of generated Fridays. In one longer trial, of 500 other seeds of each day, it earned four stars on all 2,500 days. In another, of 400 whole weeks, it earned four stars on all 2,000 days, and so harmed nobody.
- A player that tries each move before making it earns four stars on ten seeds of each day.
- Every keeper can be heard out by what the sidebar tells you, whenever she arrives with 40 minutes to spare.
