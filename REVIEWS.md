# Reviews

## 2027-01-09, at a740221

**No bug found.** Three things that NOTES.md allows could still hurt a player, and are for the owner to decide. Each was seen in the built program. In the keys below, `_` is Space, and Enter first closes the morning's note and any help.

### For the owner
1. **After a night or a second try, a shop that she remembers is drawn with no keeper in it.**
   - With `--seed 2`, type `wwaaaaaaaa`, and she sees Miss Tansy. Type `qr`, Enter and `ewwaaaaaaaaa__e`. The tea shop is on the map, dim and empty. Now `d`, a step along the street, turns Miss Tansy to stone through the door.
   - NOTES.md says that she forgets people overnight, but the game doesn't tell the player, and keepers never leave their squares.
   - It catches the project's own careful player, the one that knows only the screen. It turned a keeper to stone in 27 of 100 whole weeks (seeds 9000 to 9099), on 29 days, and each time the keeper's square showed as dim, empty floor. The tests play only one whole week with it, on seed 6.
   - Rules 7 and 15 survive: once a copy of that player distrusted dim floor, it earned four stars on all 500 days. Should she remember keepers overnight?
2. **The sidebar can say "g will greet them" when `g` turns someone to stone.**
   - With `--day wednesday --seed 1340`, press Space once, and the sidebar says, in green, "You see Dora. g will greet them." Press `g`. Jonah, who is out of earshot, steps onto a puddle in her gaze and turns to stone, and nobody is greeted. A star is gone.
   - In random play the sidebar made that offer 31,207 times. For 269 of them the call didn't greet that walker, and for 10 it made a statue.
   - NOTES.md names this exception, but the help doesn't. Should the sidebar hedge when someone out of earshot could cross her gaze?
3. **With her eyes shut, an old flag stays, and a new noise gets none.** This is the open question in NOTES.md.
   - With `--seed 3`, type `ewwe_____`, and a sneeze flags (13, 17). After `e___`, six minutes later, the flag is still there. The ticket says that it goes at her next wait, and SPEC.md says that the map stands still.

### What was tried
- **The built program, in a terminal:** the help with the longest seed, resizing to too small and back, Escape, Ctrl-C, a whole Friday with `NO_COLOR`, bad options and no terminal. 200 keys sent at once gave the same screen as one at a time.
- **100,000 random keys through a `Session`,** across all five days, with new mornings and second tries. With open eyes, the flags on the screen were just the sneezes, barks and cuckoos that she heard. The cuckoo was heard just when it should be, the belfry's warning came on time, each new victim was named, and nothing was cut short or panicked.
- **Three slips, each in a scratch copy, that leave all 143 claims proved:** a gaze that goes straight through every reflector, a call that opens her eyes, and a walker who steps and turns in the same two minutes. The tests catch all three.
