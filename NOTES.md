# Notes

## Rules that must always hold
1. A camera never goes further than its cable reaches.
2. A camera never runs over another camera's cable, or into a camera, scenery or a wall. Nor is scenery ever set on a camera.
3. Whoever drags a cable, every crossing has exactly one upper cable, which stays on top until that crossing clears. Only dragging the upper cable off clears it, and then it never comes back.
4. Whoever drags a cable, it never passes through a camera or another cable, or through scenery, however that's divided into pieces. Nor is scenery ever set on a cable.
5. I'm warned of equipment in a shot on every frame that the shot is on air, and on no other.
6. I'm warned of every move that's late, and told why a camera has stopped.
7. Whether two cables cross, and how many times, depends only on where they lie, and never on the order of the cameras.
8. An assistant moves only the cable that they're tending, only while on duty, and never lengthens what's on the floor. They never pull once their aim is met.
9. A piece of scenery never stops a camera or catches a cable before it's set, or once it's struck.
10. Striking a piece doesn't itself move any cable. One that was bent around it lies as it did until somebody pulls it.
11. A camera only stops for something that's really on its route, or for a cable that really won't reach, unless it's hemmed in on both sides with less than 2 mm to spare.
12. Cutting a shot into shorter ones changes no warning.
13. Twice as long a show takes about twice the time, however finely it's cut, whether it's played to the end or a frame at a time. A frame does take longer while the cables have more bends.

## Other rules
These are the rules that neither SPEC.md nor README.md gives.

### Plans that are refused
- **Outlines.** An outline counts as the convex shape around its corners, which may be in any order. It's a bad plan if one of them is more than 2 mm inside that shape, or if it has no area, even if its piece is never on the floor.
- **Starting places.** It's a bad plan if a camera or a cable starts in a piece that's there in frame 0. So is a cable that starts with scenery touching it on both sides for any length, and then the lower-numbered of the two pieces is named. A cable may run along the outside of a piece, between a piece and a wall, through a gap of a millimeter, or through a point where two pieces only meet at a corner.
- **Duties.** A duty is a bad plan if it names no camera, ends before it begins, or clashes with another. Two that clash are named in the plan's order. An empty duty clashes with nothing, but still has to name a camera.

### Frames
- **Turns.** In each frame after frame 0, pieces are struck first, and then set in the order in which they fell due, or else in the plan's order. Cameras then take turns in the plan's order, so the earlier of two gets a place that both want. An assistant who's on duty works straight after their camera's turn, whether or not it rolled.
- **The end.** A rehearsal is over once no camera can roll any more, every shot and duty has ended, and every unfinished move's start and due frames have come. So must the frames in which scenery is to be set or struck. It doesn't wait for an empty duty, a piece whose two frames are the same, or a piece whose place will never be clear.

### Cameras
- **Size.** A pedestal counts as the octagon around its circle, whose corners stick out by 8% of the radius. A cable has no thickness. Things may touch, but not overlap.
- **Speed.** Cameras roll at a steady speed, with no time to speed up, however many points a route has. A move takes at least one frame.
- **Stopping.** A camera doesn't steer around what's on its route. It waits where it is, and goes on as soon as it can, and its later moves wait too. A move that aims outside the floor or into scenery isn't a bad plan, and the camera stops with a warning.
- **Standing off the route.** A camera goes through each point of its route exactly, and in between it stands at the whole millimeter that's nearest to its place. It only takes another, within 2 mm, where it would otherwise stop for a cable that may yet reach the end of that straight leg, or for something that isn't really on its route. A thing is really on the route only if it overlaps both the leg as that's drawn and a straight roll from where the camera stands to the leg's end.

### Cables
- **Slack.** Spare cable is coiled at the camera. A camera pays out its coil first, and then drags what's on the floor, starting with what's nearest. A pulled cable gives about 250 mm of its run at a time, and any slack that isn't needed yet goes into the coil. Only an assistant winds a cable in, so a camera that backs up without one leaves a loop on the floor until it needs that cable.
- **Dragging.** A dragged cable rides over other cables and over outlets in the floor, and never moves them. It bends around scenery and cameras, and slack is pulled past those freely.
- **Snags.** A snag is a warning for as long as the cable is bent around the corner, even if it was laid that way or its camera is at rest. If pieces of scenery share that corner, it names the first.
- **Pins.** A cable that lies under another is pinned at that crossing, so its camera or its assistant can win only the slack on the camera's side. The pin holds it for 50 mm beyond the crossing. A cable only bends at whole millimeters, so one that's touched on both sides, even by other cables, is held as far as the next that fits.
- **Warnings of pins.** Lying underneath isn't a warning until it stops a camera whose cable would otherwise reach, or traps the slack of one that's tended. Either warning names the nearest crossing to the camera in which it's underneath.

### Crossings
- **A camera's own cable.** A camera may cross its own cable. A cable that loops over itself makes no crossing and doesn't pin itself.
- **Brief crossings.** A crossing can form and clear in the same frame, if a cable is dragged on and off another within it. It's still listed.
- **Shared points and runs.** Where two cables share a point or a run, whether they were laid, dragged or snagged there, they cross only if one comes in on one side of the other and leaves on its other side, and never if it takes in either one's outlet. That's one crossing for the whole run, even if a cable doubles back within it, at the end that's nearer the lower cable's camera. Only the upper cable can undo a crossing by being dragged alongside the other, so cables that are hooked around each other stay hooked.
- **Rounding.** A cable that's paid out or peeled up isn't put across one beside it just by being rounded to whole millimeters. One that's pulled quite straight goes where its ends take it.

### Shots
- **What's in view.** Scenery hides nothing from a shot, so a camera behind a flat is warned of, unless it's beyond the shot's depth. A camera that stands exactly on its subject faces along x.
- **A camera's own equipment.** A camera can see its own cable, but not its own pedestal. A shot whose floor comes into the picture 0 mm ahead is the same as one for 1 mm, so a camera doesn't see its cable just because that ends at the camera.

### Assistants
- **The aim.** An assistant drags a cable into its coil just as its camera would, until their aim is met, and the last pull may overshoot. After n frames of work, the aim is what lay on the floor before the duty, less n frames' worth of the assistant's speed. It isn't rounded to millimeters. Each duty has its own aim, even if it follows straight on from another. If the aim isn't met and the cable is tight or pinned, what was won is kept, and the aim starts afresh from what's on the floor.
- **Trapped slack.** Slack is trapped if the cable, pulled as tight as its pins allow, would be more than 250 mm longer than with the other cables lifted away. That's judged at the end of every frame of a duty, including frame 0.

### Scenery
- **Waiting.** A piece waits while a pedestal or a cable is in its place, and not just touching it, or while it would close a seam on a cable. It's set at the start of the first frame in which its place is clear, unless it's struck by then. While it waits it isn't on the floor, so other cameras and cables may go into its place too.
