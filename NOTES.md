# Notes

## Rules that must always hold
1. Someone turns to stone exactly when her eyes are open, and she and they face each other along one clear path of sight. A reflection works the same both ways.
2. A statue stays stone until evening, and at evening everybody wakes.
3. While her eyes are open, what's lit on the map is as it is now, and each arrow and slant is drawn the way that it lies.
4. While her eyes are shut, the townspeople go on moving, and the map shows precisely what she last saw, except that her own mark moves and her gaze isn't drawn.
5. What the screen says that she hears is true, and a flag is only ever on a square where a noise that she heard was made.
6. Two tries in a row at a square that she could stand on always get her there, unless the day ends first. Getting past someone never loses a person or a mirror, or leaves two things on one square.
7. An errand gets done only by hearing out a keeper who isn't stone.
8. She makes a friend only by a call that they heard, with her open eyes resting on them, and nobody that she has turned to stone since is still a friend.
9. When the sidebar says that `g` will greet someone, it does, and nobody turns to stone.
10. The victims, hellos, friends and stars on the screen say what really happened, and the day never ends before its time.
11. A careful player, who knows only what the screen has shown, can do each day's errands and play whole weeks without harming anyone, and can earn all four stars as far as the crowd allows. People give way to her, but a day needn't be winnable in time whatever the crowd does.
12. The same seed and the same keys give the same day in the town, in every version of the game. Flags, her memory and the sidebar's advice change nothing there.

## Other rules that a player would notice

### Time, stars and friends
- A step, a wait or a call takes two minutes. Turning, blinking and walking into a wall take no time.
- Evening comes early if she reaches home with every errand either done or spoiled by a stone keeper, however few hellos she has. The sidebar says "Now go home" only once she has enough.
- The star for being home by six needs every errand done or spoiled. A step home that begins before six is in time. A day on which she finishes no errand earns no stars.
- The fourth star is for one hello on Monday, two on Tuesday and Wednesday, and three on Thursday and Friday. The count may go past that.
- Turning someone to stone takes back today's hello to them, but no earlier day's star. She can win them back on a later day.
- Trying a day again replaces its stars, and brings back that morning's puddles, starting places and friends. A game started with `--day` begins with no friends.
- With every star of the days that she has played, the whole town comes to the party. Otherwise it's Miss Tansy and just her friends.

### Sight and memory
- Everyone faces one of four ways. Every window, puddle and mirror is slanted, works on both sides and turns a gaze by a right angle, so she can never meet her own eye.
- People, statues, walls and trees stop a gaze. Counters and the flower bed don't. Whoever stands in a puddle covers it.
- She sees more than she gazes at: what's ahead of her or level with her, even past other people, and what's reflected from ahead or either side.
- She remembers a person where she last saw them, until she sees that square or that person again. The same goes for a carried mirror, apart from its porter.
- Overnight, and at a second try, she forgets walkers and their mirrors. She remembers the streets, yesterday's puddles, and every keeper that she has seen, facing as she last saw them. One that she last saw as a statue is drawn awake, facing as they do at ten.

### Walkers, and getting past them
- In two minutes a walker steps straight ahead or turns, and never both, apart from letting her by. A porter's mirror follows onto the square that they left.
- Walking into someone, or their mirror, costs the step, and makes those nearby look at her. A statue, or its mirror, changes places with her at once, and so does whatever is on the square at her second try, in a step's usual time and with no yelp, though a puddle splashes. Only a step or a bump toward another square, or a new day, makes the next try a first one again.
- Someone who lets her by keeps their facing, and then spends the step's minutes as any walker does, so they may turn into her gaze. A mirror keeps its slant, and rejoins its porter at their next stride. A walker who's left in a doorway or on her home square walks back out to the street, and never further in.

### Noises and flags
- Walkers turn toward her call if they hear it, or else toward the nearest noise that they hear, and stop for a moment. Keepers turn only for the bell and the cuckoo clock.
- The belfry creaks two minutes before the bell, but sneezes and barks come with no warning. The dog barks only as she steps or bumps within four squares of it. Only she splashes.
- She hears a noise from twice as far as the townspeople do: a sneeze from eight squares, a bark from sixteen and the cuckoo from six. With her eyes open or shut, she hears footsteps within four squares.
- The flags are those of the sneezes, barks and cuckoos of her last step, bump, wait or call, with both halves of a slow step, even if the sneezer has walked on or the news has no room for the line. No other noise gets one. Turning, blinking and walls leave them there, they catch up as she opens her eyes, and each morning starts with none.

### Keepers and calls
- A keeper talks whether she looks at them directly or in a mirror, and starts again after more than eight minutes without her attention. A call isn't listening.
- With her eyes open or shut, she can tell from any mat which way the keeper faces, whether or not she has an errand there.
- Her call's ten squares are counted along rows and columns and through walls, to where each walker stands as it begins. Keepers and statues take no notice. It greets a walker who heard it and isn't stone after it, if her open eyes then rest on them by any path, even if it ends at six. A carried mirror isn't its porter. A walker answers with a line of their own every time, and counts once a day. A call that greets nobody says so.
- While the day lasts and her gaze rests on a walker who isn't stone, even from a shop's mat, the sidebar names them, and gives the first of these that applies: they're too far to hear, a call would make them meet her eye, they've been greeted today, someone may cut in, or `g` will greet them. Someone may cut in if any walker who's too far to hear, and isn't stone, either carries a mirror that bends her gaze, or is one step straight ahead from a free street or puddle that her gaze crosses, whether or not she can see them or they have stopped for a moment.

### The screen
- The news has three lines, and what has happened to people comes before any noise, even the bell. No noise pushes the creak, the bell or a call's outcome off the screen, and a call that ends as the belfry creaks shows both. If one slow step takes in the creak and the bell, the news has just the bell. A fourth statue in the same two minutes may go unnamed there.
- What she sees, what she remembers and what she has never seen look different in 256 colors, in 16 and in none. Only what she has never seen is blank, so a shop's floor is marked with a comma.
- A flag stands out on those terminals too. It hides no mark, uncovers no person or ground, and still shows whether its square is in view. Her own mark may cover one.
- The box for quitting says that friends and stars aren't kept.
- Every page and the sidebar fit whole at 80 by 24, however many friends and victims there are.
