# Notes

## Open questions
- **What pins a cable?** The spec doesn't say. Here a cable that lies under another can't be dragged at that crossing, so its camera can use only the slack on its own side.
- **Where is the spare cable?** Here it's coiled at the camera. A camera pays out its coil first, and then drags what's on the floor, starting with what's nearest.
- **May a camera cross its own cable?** The spec only forbids "another cable", so it may. A cable that loops over itself makes no crossing and doesn't pin itself.

## Rules that must always hold
1. A camera never goes further than its cable reaches.
2. A camera never runs over another camera's cable, or into a camera, scenery or a wall.
3. Every crossing has exactly one upper cable, which stays on top until that crossing clears.
4. A cable never passes through a camera, scenery or another cable.
5. I'm warned of equipment in a shot on every frame that the shot is on air, and on no other.
6. I'm warned of every move that's late, and told why a camera has stopped.
