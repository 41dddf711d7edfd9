# Reviews

## 2027-01-07, at 5621f6e
One bug was found, and it's one of speed. No wrong answer, panic or endless loop was seen.

### Bug: a show with very many shots takes minutes
A shot's subject is a fixed point, so a planner has to give a pan, or a walking presenter, as many short shots.

**Input.** Two cameras rest for three hours, and one is on air throughout, with a shot for each frame.

```cpp
studio::Plan plan{14000, 10000, 25};
plan.cameras = {{{2000, 5000}, 400, {{0, 5000}, 12000}}, {{8000, 5000}, 400, {{14000, 5000}, 12000}}};
for (int64_t frame = 0; frame < 3 * 3600 * plan.frames_per_second; frame++) {
  plan.shots.push_back({0, frame, frame + 1, {9000, 5000}, 40, 9000});
}
studio::Rehearsal rehearsal(plan);
rehearsal.play_to_end();
```

**The right answer** is one warning, that camera 0 sees camera 1 in frames 0 to 269,999, within a few seconds. README.md gives 3 to 5 seconds for three hours of four rolling cameras, and names no limit on shots. Only one shot is on air at a time, and a show with a duty or a change of scenery in every frame is among the tests.

**What it did.** It gave that warning after 96 s, or 98 s with a subject that moves. At 50 frames a second, half an hour of the show took 9 s, an hour took 36 s, and three hours hadn't finished after nine minutes. The same three hours in four-second shots took 0.007 s. The rolling show of long_show_test.cpp went from 1.3 s to 12 s with its shots cut into five frames each, and to 72 s with one frame each, for the same answers.

### For the owner to decide
README.md or NOTES.md gives each of these, so they aren't counted as bugs, but they could mislead a crew.

1. **A show whose scenery can't be set may have no warning at all.** Take the ticket's case 2. With the flat set in frame 66, A is blocked and late. With it set in frame 67, when A is 40 mm into its place, A rolls right through, arrives in frame 150, and leaves its cable there, so the flat is never set. `warnings()` is empty, and only `delays()` tells. The ticket has a piece on the floor from the frame in which it's set. Should a delay be a warning? This is the open question in NOTES.md.
2. **A piece that's waiting doesn't keep other cameras out.** The ticket's flat is set in frame 10. Camera 0 stands at (5100, 6800), with 3200 mm of cable from (5100, 10000) and an assistant, and backs off to (5100, 9000) from frame 100. Alone, it delays the flat until frame 116. Add camera 1, which rolls from (2000, 4000) to (8000, 4000) from frame 0, on a cable from (0, 4000). It was clear of the flat in frame 10, but it goes through its place with no warning, and its cable then keeps the flat off for good. The delay names only cable 1, for frames 10 to 300, so nothing points to camera 0. Should a waiting piece stop newcomers, or a delay name what first held it up?

### What was tried
All of it went through the released library and studio.hpp.
- About a million random shows, with up to four cameras, assistants, bundled cables, floor outlets, and scenery that's round, slanted or touching, and is set and struck. Each frame was checked, by geometry written for this review, for a cable that's in a piece or a seam, or has jumped a piece or a camera.
- In those shows, the number of crossings was compared with a fresh layout that lists the cameras in reverse, and playing a frame at a time with playing to the end. Nothing moved once a show was over. No camera that ended out of cable had over 5 mm of slack, and none that ended pinned had over 400 mm on its side of the pin.
- 30,000 shows with looping routes, tiny pedestals and very fast cameras, with the same checks apart from jumps.
- By hand: a flat that's set just before and after a camera reaches it, a cable that's pulled through the point where two pieces meet, pinned cables in slanted bundles and between two corners, a camera on a shot's far edge in four directions, empty moves, negative frames, frame 2^53, a floor a kilometer wide, 1 to 100,000 frames a second, and cables with 2,000 bends.
- Rehearsals on four threads at once, among refused plans, and 300,000 rounds of queries. The answers were the same, and memory stayed flat.
