# Notes

## Open questions about the spec
None.

## Rules that must always hold
1. Nobody turns to stone unless her eyes are open, and she and they face each other along one clear path of sight. Anybody who does meet her eye turns to stone.
2. A reflection works the same both ways: if she can see you by some path, you can see her by it.
3. While her eyes are shut, the map shows precisely what she last saw, except that her own mark moves and her gaze isn't drawn.
4. The townspeople go on moving while her eyes are shut.
5. A statue stays stone until evening, and at evening everybody wakes.
6. An errand gets done only by hearing out a keeper who isn't stone.
7. A careful player, who knows only what the screen has shown, can do a day's errands, and play whole weeks, without harming anyone. People give way to her, but a day needn't be winnable in time whatever the crowd does.
8. While her eyes are open, what's lit on the map is as it is now, and each arrow and slant is drawn the way that it lies.
9. The day's victims and stars say what really happened, and the day never ends before its time.
10. Two tries in a row at a square that she could stand on always get her there, unless the day ends first.
11. Getting past someone never loses a person or a mirror, or leaves two things on one square.
12. What the screen says that she hears is true.
13. She makes a friend only by a call that they heard, with her open eyes resting on them, and nobody that she has turned to stone since is still a friend.
14. The hellos, friends and stars on the screen say what really happened.
15. A careful player, who knows only what the screen has shown, can earn all four stars, as far as the crowd allows.
16. A flag is only ever on a square where a noise that she heard was made.
17. The same seed and the same keys give the same day in the town as they always have. Flags, her memory and the sidebar's advice change nothing there.
18. When the sidebar says that `g` will greet someone, it does, and nobody turns to stone.

## Other rules that a player would notice
- A day runs from 10:00 to 18:00. A step, a wait or a call takes two minutes, and a step with shut eyes takes four. Turning, blinking and walking into a wall take no time.
- Evening comes early if she reaches home with every errand either done or spoiled by a stone keeper, however few hellos she has. The sidebar says "Now go home" only once she has enough.
- The star for being home by six needs every errand done or spoiled. A step home that begins before six is in time. A day on which she finishes no errand earns no stars. Trying a day again replaces its stars, and brings back the same puddles and starting places.
- Everyone faces one of four ways. Every reflector is slanted and works on both sides, so she can never meet her own eye. A puddle has a slant too, and turns a gaze by a right angle, as a window does.
- People, statues, walls and trees stop a gaze. Counters and the flower bed don't. Whoever stands in a puddle covers it.
- She sees more than she gazes at: what's ahead of her or level with her, even past other people, and what's reflected from ahead or either side.
- She remembers a person where she last saw them, until she sees that square or that person again. The same goes for a carried mirror, apart from its porter.
- Overnight, and at a second try, she forgets walkers and their mirrors. She remembers the streets, yesterday's puddles, and every keeper that she has seen, facing as she last saw them. One that she last saw as a statue is drawn awake, facing as they do at ten.
- In two minutes a walker steps straight ahead or turns, and never both, apart from letting her by. A porter's mirror follows onto the square that they left.
- Walkers turn toward her call if they hear it, or else toward the nearest noise that they hear, and stop for a moment. Only she splashes. Keepers turn only for the bell and the cuckoo clock.
- The belfry creaks two minutes before the bell, and no other noise pushes the creak or the bell off the screen. If one slow step takes in both, the news has just the bell. Sneezes and barks come with no warning, and the dog barks only as she steps or bumps within four squares of it, never while she waits or calls.
- The news has three lines, and what has happened to people comes before any noise, even the bell. A fourth statue in the same two minutes may go unnamed there, since the map and the count show it.
- She hears a noise from twice as far as the townspeople do: a sneeze from eight squares, a bark from sixteen and the cuckoo from six.
- Each sneeze, bark or cuckoo that she hears flags the square where it was made, in view or not, even if the sneezer walks on or the news has no room for its line. The bell and her own splashes, bumps and calls get no flag.
- A flag lasts until her next step, bump, wait or call. Turning, blinking and walking into a wall leave it there. A new day, or a second try at one, starts with none.
- While her eyes are shut, no flag comes or goes, though her own mark may cover one. When she opens them, the flags are those of her last step, bump, wait or call, with both halves of a slow step.
- A shop's floor is marked with a comma, so that what she sees, what she remembers and what she has never seen differ in 256 colors, in 16 and in none. Only what she has never seen is blank.
- A flag stands out in 256 colors, in 16 and in none. It hides no mark, uncovers no person or ground, and still shows whether its square is in view.
- Walking into someone, or their mirror, costs the step, and makes those nearby look at her. Walking into a statue, or its mirror, changes places with it.
- If her next step after a bump is toward the same square, she changes places with whoever or whatever is on it by then. It takes a step's usual time, and nobody yelps, though a puddle splashes. Turning, blinking, waiting, calling and walls between the two tries make no difference. A step or a bump toward another square starts afresh, and so does a new day.
- Someone who lets her by keeps their facing as they change places, and then spends the step's minutes as any walker does, so they may turn into her gaze. A mirror keeps its slant, and rejoins its porter at their next stride.
- A walker who's left in a doorway or on her home square walks back out to the street, and never further in.
- A keeper talks only while she looks at them, directly or in a mirror, and starts again after more than eight minutes without her attention. A call isn't listening.
- With her eyes open or shut, she hears footsteps within four squares, and can tell from any mat which way the keeper faces, whether or not she has an errand there.
- Her call carries ten squares, counted along rows and columns and through walls, to where each walker stands as it begins. Keepers and statues take no notice.
- A walker is greeted if they heard the call, aren't stone after it, and her open eyes then rest on them, by any path. A carried mirror isn't its porter. A call that ends at six still counts.
- A walker answers with a line of their own every time that they're greeted, and counts once a day. A call that greets nobody says so. No noise pushes either off the screen, and if the call ends as the belfry creaks, that's shown too.
- While the day lasts and her gaze rests on a walker who isn't stone, even from a shop's mat, the sidebar names them, and gives the first of these that applies: they're too far to hear, a call would make them meet her eye, they've been greeted today, someone may cut in, or `g` will greet them.
- Someone may cut in if any walker who's too far to hear, and isn't stone, either carries a mirror that bends her gaze, or is one step straight ahead from a free street or puddle that her gaze crosses. It makes no difference whether she can see them, or whether they have stopped for a moment.
- The fourth star is for one hello on Monday, two on Tuesday and Wednesday, and three on Thursday and Friday. The count may go past that.
- Turning someone to stone ends their friendship and takes back today's hello to them, but no earlier day's star. She can win them back on a later day.
- Trying a day again puts her friends back as they were that morning. A game started with `--day` begins with none.
- With every star of the days that she has played, the whole town comes to the party. Otherwise it's Miss Tansy and just her friends.
- The box for quitting gives the `--day` and `--seed` that bring back that morning's crowd and puddles, and says that friends and stars aren't kept.
- Every page and the sidebar fit whole at 80 by 24, however many friends and victims there are.
