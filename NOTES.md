# Notes

## Open questions about the spec
- **What does it take to keep a keeper talking?** Here she has to look at them, directly or in a mirror, without meeting their eye. If she could shop with her eyes shut, no keeper would ever be in danger.
- **Is she on the map while her eyes are shut?** Here she is, since she knows where her feet are. Her own mark moves, her gaze isn't drawn, and nothing else changes.
- **How does a flat puddle bend a gaze around a corner?** Here each puddle has a slant, and turns a gaze by a right angle, as a window does.

## Rules that must always hold
1. Nobody turns to stone unless her eyes are open, and she and they face each other along one clear path of sight. Anybody who does meet her eye turns to stone.
2. A reflection works the same both ways: if she can see you by some path, you can see her by it.
3. While her eyes are shut, the map shows precisely what she last saw.
4. The townspeople go on moving while her eyes are shut.
5. A statue stays stone until evening, and at evening everybody wakes.
6. An errand gets done only by hearing out a keeper who isn't stone.
7. A careful player can finish a day's errands without harming anyone.
