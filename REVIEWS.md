# Reviews

## 2027-01-09, at a740221

**No bug found.** Three things that NOTES.md allows could still hurt a player, and are for the owner to decide. Each was seen in the built program. In the keys below, `_` is Space, and Enter first closes the morning's note and any help.

### For the owner
1. **After a night or a second try, a shop that she remembers is drawn with no keeper in it.**
   - With `--seed 2`, type `wwaaaaaaaa`, and she sees Miss Tansy. Type `qr`, Enter and `ewwaaaaaaaaa__e`. The tea shop is on the map, dim and empty. Now `d`, a step along the street, turns Miss Tansy to stone through the door.
   - NOTES.md says that she forgets people overnight, but the game doesn't tell the player, and keepers never leave their squares.
   - It catches the project's own careful player, the one that knows only the screen. It turned a keeper to stone in 27 of 100 whole weeks (seeds 9000 to 9099), on 29 days, and each time the keeper's square showed as dim, empty floor. The tests play only one whole week with it, on seed 6.
   - Rules 7 and 15 survive: once a copy of that player distrusted dim floor, it earned four stars on all 500 days. Should she remember keepers overnight?
2. **The sidebar can say "g will greet them" when `g` turns someone to stone.**
   - With `--day wednesday --seed 1340`, press Space once, and the sidebar says, in green, "You see Dora. g will greet them." Press `g`. Jonah, who is out of earshot, steps onto a puddle in her gaze and turns to stone, and nobody is greeted. A star is gone.
   - In random play the sidebar made that offer 31,207 times. For 269 of them the call didn't greet that walker, and for 10 it made a statue.
   - NOTES.md names this exception, but the help doesn't. Should the sidebar hedge when someone out of earshot could cross her gaze?
3. **With her eyes shut, an old flag stays, and a new noise gets none.** This is the open question in NOTES.md.
   - With `--seed 3`, type `ewwe_____`, and a sneeze flags (13, 17). After `e___`, six minutes later, the flag is still there. The ticket says that it goes at her next wait, and SPEC.md says that the map stands still.

### What was tried
- **The built program, in a terminal:** the help with the longest seed, resizing to too small and back, Escape, Ctrl-C, a whole Friday with `NO_COLOR`, bad options and no terminal. 200 keys sent at once gave the same screen as one at a time.
- **100,000 random keys through a `Session`,** across all five days, with new mornings and second tries. With open eyes, the flags on the screen were just the sneezes, barks and cuckoos that she heard. The cuckoo was heard just when it should be, the belfry's warning came on time, each new victim was named, and nothing was cut short or panicked.
- **Three slips, each in a scratch copy, that leave all 143 claims proved:** a gaze that goes straight through every reflector, a call that opens her eyes, and a walker who steps and turns in the same two minutes. The tests catch all three.

## 2027-01-09, a second review, at 5bd79fe

**One small bug,** and three more cases for the owner. Each was seen in the built program, and the keys are written as above.

### Bug: with her eyes shut, noises can hide the bell, so that she gets neither it nor its warning
- **Input:** `--day thursday --seed 13`, and `ewwdddddddd________`, which brings her to 10:56. Then `w`, a slow step that ends at 11:00.
- **The right answer:** one line of the news is "BONG! The whole town turns to the belfry.", as it is if the last key is `s`. NOTES.md says that no other noise pushes the creak off the screen, and that "if one slow step takes in both, the news has just the bell". So the bell's line is all that tells her, and she relies on her ears while her eyes are shut.
- **What the program did:** it never showed the creak or the bell. The three lines were "You bump into Edwin, and apologize.", "WOOF! The dog barks, to the east." and ""Oof!" Anyone nearby turns to look at you." A splash, a bark and a sneeze do the same.
- **How often:** 6 of 224 such steps near the dog on Thursdays, and 1 of 766 all over town. The clock still says 11:00.

### For the owner
4. **In 16 colors and in none, a shop's floor looks the same whether she sees it, remembers it or has never seen it.** All three are a plain blank. That makes case 1 above worse, since the dim floor is the only sign that the keeper's square is out of view.
   - With `TERM=xterm` or `NO_COLOR=1`, use case 1's keys, up to the last `d`. Miss Tansy's square, (4, 8), looks just like the floor at (7, 10), which is in view and really empty.
   - README.md says that the tests check that what she only remembers looks different on those terminals. They leave out the floor. Should it have a mark of its own?
5. **A fourth statue in the same two minutes gets no line in the news.**
   - With `--day thursday --seed 1`, type `ewwagelk`, which makes three statues. Now `j` turns Agnes to stone, but the news still names just Dora, Otto and Fern.
   - The map and the sidebar's count are right. Should the newest victim come first?
6. **The box for quitting says that `--day thursday` "brings you back to this day", but that gives another crowd and other puddles.** The same day needs `--seed` too, and only the help shows the seed, so it's lost once she has quit. Should the box give it?

### What was tried
- **128 whole weeks in the built program:** 133,000 keys and 211 second tries, by a careless player that heads for the shops and home. A separate model, which read only the terminal, checked the clock, her gaze, the keepers' glances, chat and patience, hellos, footsteps, the frozen map and when each day ends. It checked the stars, victims and friends on 757 evenings, and each party. They agreed on all but the bug. No day earned four stars.
- **The colors** that the map's marks are sent in, for 256, 16 and none. They were read as codes, and not seen as a picture.
- **Her field of view,** from every square that she can reach, in a Python copy of its rule. It misses no clear line between two squares' middles, and enters a shop only by the door. It does see a little way round corners and trees, which seems meant.
- **The terminal:** sizes from 0 by 0 to 1000 by 500, Ctrl-Z and `fg`, a hangup, pasted text, function keys, mouse reports and broken UTF-8. It's idle between keys, and its memory didn't grow in 20,000 turns.
