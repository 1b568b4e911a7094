# The Considerate Basilisk

This is a full-screen terminal game. You're a well-meaning basilisk, new in town, and anyone who meets your eye turns to stone until evening. You run five days of errands among windows, puddles and carried mirrors, say hello to the neighbors, and see who comes to your housewarming.

## Building and starting it

You need the Stet toolchain, and a terminal of at least 80 by 24.

    stet build
    tmp/main                          # a new week
    tmp/main --day friday --seed 7    # one particular Friday

The game looks best in 256 colors. With `NO_COLOR`, what you see is bold, and what you only remember isn't. It saves nothing, but the box for quitting gives the options that bring back the day's crowd and puddles.

## An example

Run `tmp/main --seed 10`, and press Enter twice to close the morning's note and the help. Then press `w` to step out of your door, and `j` to look west. The screen shows this:

```text
The Considerate Basilisk                    Monday 10:02  Eyes open
                        ████████                          Errands
                        · · · ·                           · BAKERY northwest
            ██          · · · ·       ╲ ██                · POST   southwest
            ██·         ╲ D↑· ╱     · · ██            ██  Hellos 0 of 1
              ·         ██· · ██    · · ██        , ╱
  ╱ ──────────────╲ ████╱ · · ╲ Ω ╱ · · ████HATS∩ ██      @↑ you     ⌂  home
  │               │ · · · · · · · · · · · · · ·           A→ person  A▒ statue
  │               ╲ ──────────────E↑· · · · ·             ╱  window  ╱~ puddle
  │               ██· · ♣♣· · · · · ♣♣· · ╱               ╱* mirror  "" flowers
  │               ██· · · · · """"· · · · ██              ∩  door    ░░ shop mat
  │               ██· · · · · """"· · ·   ╲ ██d ╱ · · ██  Ω  belfry  d  dog
██│ · ╲ ████∩ TEAS╱ · · ♣♣· · · · · ♣♣· · G↑· · · · · ██
╲ │ · · · · · · · · · · · · · · · · J←· · · · · · · · ╱
  ╲ ────────────────────────@←· · · · · · · · · I←· ╱
  ████∩ POST██╲ F↓· · · ╱ ██⌂ ██
              ██· ·       ████
              ██
                                                          You see Edwin.
                                                          g will greet them.



wasd step  arrows look  e eyes  Space wait or listen  g hello  ? help  q quit
```

You're the `@`, and four windows bend your gaze onto Edwin, the `E`. Press `g` to call out. He answers, "Good day! I shall raise my hat to your reflection.", and the sidebar says "Hellos 1 of 1".

## How to play

| Key | What it does |
|-|-|
| `w` `a` `s` `d` | Step, without turning |
| Arrows, or `i` `j` `k` `l` | Turn, without stepping |
| `e` | Shut or open your eyes |
| Space | Wait, or on a shop's red mat, listen |
| `g` | Call out a hello |
| `?` | Help |
| `q` | Quit, or try the day again |

- **Your gaze** is the gold line. You can look at people and they can look at you, but not both at once.
- **A day** runs from 10:00 to 18:00, and the town moves only when you step, wait or call. People turn toward splashes, sneezes, the dog and the hourly bell.
- **A flag** marks where you've just heard a sneeze, a bark or the cuckoo, in view or not, until your next step, bump, wait or call. It's a bright magenta square, or with no colors a reversed one, with `!` in any blanks.
- **If you bump into someone,** try the step again, and they'll change places with you.
- **With your eyes shut** you're harmless, but you walk at half speed, by a map that's going out of date. Its flags stand still too, until you open them.
- **Keepers** talk only while your gaze rests on them. The sidebar says where they'll face next, so change mirrors or shut your eyes in time. Ignore one for too long, and they start again. Overnight you forget where walkers were, but you remember every keeper that you've seen.
- **A hello** turns every walker within ten squares toward you, and greets the one that your gaze then rests on. Someone straight ahead would meet your eye, so catch them in a reflection. The sidebar says what a call would do, and warns you if someone who's too far to hear may cut in.
- **Whoever you greet is your friend** for the rest of the week, and comes to your party, unless you turn them to stone.
- **Each day has four stars:** for getting everything, for harming nobody, for being home by six, and for greeting enough walkers.

## What's proved

`stet prove --thorough` proves these rules for every seed and every move. They're about the town and what you remember of it, and stop short of the keys and the screen. They also rest on a few facts that are only tested, which come first in the next list.

- **Stone.** While the day lasts, a move turns to stone exactly those who then face your open eyes along one path of sight. A statue stays stone until the day ends, and the day's victims are just those who met your eye. Nobody starts the day in your gaze, since that's checked every morning.
- **Reflections.** Eye contact is mutual, and the two gazes pass over the same squares.
- **Memory.** While your eyes are shut, your memory doesn't change. While they're open, each move notes exactly what's in your field of view. A new morning keeps the keepers that you've seen, and nobody else who's out of view.
- **Time.** The day ends just when its time is up, or as you come home with every errand done or spoiled. Then everybody wakes.
- **Errands.** An unfinished errand advances just when you listen on the shop's mat with your gaze on the keeper, and they aren't stone after it. Once it's done, it stays done.
- **The crowd.** Two tries in a row at a square that you could stand on get you there, unless the day ends first. No move loses a person or a mirror, or leaves two things on one square.
- **Noises.** You hear footsteps just from walkers within four squares who aren't stone, and from the right direction. While your eyes are open, the flags mark just the sneezes, barks and cuckoos in the news.
- **Hellos.** A call greets exactly the walkers who hear it, and on whom your gaze then rests without meeting their eye. When the advice is that `g` will greet someone, it does, and nobody turns to stone. No other advice makes a call safe.
- **Stars and friends.** A finished day's stars follow from its errands, victims, hellos and homecoming. Your friends are that morning's and those whom you've greeted today, less today's victims.

## What's only tested

`stet test --thorough --scripts` checks the rest, with examples and generated games.

- **What the proofs take on trust.** A gaze bends and stops at the right kinds of ground, and distances are counted correctly. You turn and blink only when told to. Everyone starts the day with their own square and initial, and keepers stay on theirs.
- **The keys and the screen.** The map shows what you remember, in 256 colors, in 16 and in none. The sidebar and the news say what's true, and every page fits at 80 by 24.
- **The town's habits.** These include how people choose their way and turn toward noises, when a keeper starts again, which noises reach you, how far you see and how long a flag lasts.
- **Seeds.** The same seed and moves give the same day, and five recorded days keep their checksums.
- **Winning.** A test player who knows only what the screen has shown earns four stars on six seeds of each day, and through four whole weeks.

NOTES.md has the finer rules, and AGENTS.md says where things are in the code.
