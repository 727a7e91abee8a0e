# Notes

## Open questions
- **Does a scale repeat at every octave?** The spec doesn't say, and here it does. A maqam whose upper octave differs, such as Saba, lists both forms of a degree, and either then counts in any octave.
- **How prompt is "promptly"?** Here it's 120 ms from the pluck.

## Rules that must always hold
1. A half-flat that I play correctly reads as in tune. I'm always measured against the nearest degree of my own table, and sharp is never shown as flat.
2. The reading stays in its octave while my note fades, even when an overtone is louder than the fundamental.
3. When I really leap an octave, up or down, the reading follows within 120 ms.
4. Pick clicks, silence and the noise of the room get no reading at all.
5. No sound, and no table that I type in, can crash or hang the tuner.
