# Notes

## Rules that must always hold
1. A half-flat that I play correctly reads as in tune. I'm always measured against the nearest degree of my own table, both strings of a pair are measured from the degree that I'm shown, and sharp is never shown as flat.
2. The reading stays in its octave while my note fades, even when an overtone is louder than the fundamental.
3. When I really leap an octave, up or down, the reading follows within 120 ms.
4. Pick clicks, silence and the noise of the room get no reading at all, whatever my microphone's offset.
5. No sound, and no table that I type in, can crash or hang the tuner.
6. Over strings that still ring, I'm shown the note that I just plucked, in its own octave even when an overtone is louder, and never a deep one that I didn't play. A knock, a damped note or an echo that has died away never decides any note, or its octave. A real bass note still reads as the bass.
7. I can watch the needle through a tremolo, whether or not other strings ring.
8. However long I practice, the tuner hears me as well as it did at the start. A note that's missed or misread costs only that note.
9. When I slide over ringing strings, I'm shown where my finger stopped, in its own octave, and never left on a pitch that I've gone from.
10. I'm never told that a pair is together when it's out of tune with itself, nor that one string is two.
11. With the slow needle, I'm shown the middle of my vibrato, and not its swings, but a note that I pluck a quarter tone or more from the last is shown as itself. While it's off, it changes no answer.

## Other rules
### Where the rules hold
- They hold beside a fan that's at least 48 dB under full scale. They needn't in a tremolo of over ten plucks a second.
- A note that's plucked while the last one is still sliding, or within 0.1 s of that, needn't be read as surely as any other. It's an exception to rule 6, as README.md's wait for a dying sound is to rules 3, 6 and 11.
- The levels here assume that an ordinary pluck peaks within some 25 dB of full scale.
- Fewer deep notes aren't worth more notes an octave high, but for a few thin notes in hum.
- README.md's rates for misjudged pairs are limits. So are its rates for the dullest leaps and for clicks on a faded pair, which can't be told apart.
- The tuner's whole state is at most 32 KB. Asked every 10 ms, it takes at most twice as long as it would with only its readings.

### The scale
- The tonic is from 20 to 20,000 Hz. A table has at least one degree, each from -12,000 to 12,000 cents, in any order.
- A scale repeats at every octave. A maqam whose upper octave differs, such as Saba, lists both forms of a degree, and either then counts in any octave.
- The firmware decides how many cents count as in tune. The demo allows 5.

### A reading
- With no other string ringing, each pluck or click blanks the reading for about 50 ms, so the firmware may want to hold its needle that long in a tremolo. A different note that's unclear at first may take up to 100 ms. Over ringing strings, so may any different note, or a click.
- In a tremolo that's loud enough to have to be read, no read gives another note. Over ringing strings, a small correction or a leap up an octave shows a stroke late.
- The ordinary needle is smoothed, and a new pluck starts it afresh. It trails a slide by about 50 ms, or 100 ms over ringing strings.
- Over ringing strings, a note that's softer than they are may go blank once it has slid most of a semitone, and stay so until the next pluck.
- A pair's one reading is nearer its louder string. It may waver, or drop out, where their beat is quietest.
- If the newest note is damped, the reading goes back to the loudest string that's left. With three or more left, there may be none. A note that's an overtone of a ringing string has to be stopped within about 10 ms, or its reading may stay for as long as that string rings.
- Over several ringing strings, the note's share of the sound includes any of their partials that lie on its own. The reading ends once that share has fallen to a quarter of what it was. One string, or several that repeat together, are canceled instead, and don't lower the confidence.
- A pitch more than a semitone or two outside A1 to C6 gets no reading of its own. One above the range gets none at all, and one below it may read as its overtone.

### The room
- A note has to be 9 dB louder than the room to be read, and is dropped at 6 dB. If the room's noise swells and ebbs, as a fan's does, the 9 dB are over its swells. Beside such noise, it takes 18 dB in the first second after power-on. So it does in any room, if the note comes within about 0.1 s of power-on.
- Levels over the room are counted from the room as it really is. What she plays is no part of it, whether or not it's read, so long as its plucks can be made out.
- The room is learned in her rests, from about 2 s after the last pluck, damping or click. A room that goes quiet is learned in about 3 s, and needn't be until she pauses. Breaks of half a second teach it more slowly: a fan that has come on until it gets no reading, and a room that has gone quiet to within 9 dB. A fan that has been learned stays so for as long as she plays.
- A sound that's there at power-on is taken for the room if it's more than 40 dB under full scale. A hum that starts later, or is hidden by a click at power-on, is learned from 2 s of it alone, in stretches of at least a third of a second, whatever is played in between. A steady tone that's not near 50, 60, 100, 120, 150 or 180 Hz takes 10 s.
- Those times are for a sound that's more than 34 dB under full scale, and a louder one takes longer. One within 28 dB is never taken for the room, so such a reference tone is read for as long as it lasts.
- Within 27 dB of the room, the reading moves to a new pitch only by a slide, after a pluck or a damping, or after a silence.
- Beside a fan, or other noise that has a pitch and isn't mains hum, what's under a lone note's overtone has to be about 5 dB louder than the room, or it's taken for the room's. Beside a fan, the last note is also kept after a rest, so a soft note at one of its overtones may read as it.
- A constant that's added to every sample isn't sound. Up to a quarter of full scale either way, and so long as nothing clips, it changes no reading, from power-on onward.

### How a pair stands
- Its levels are measured at the moment of asking, and not at the pluck.
- It needn't be told if the tone is nearly a sine. Strings that are over 100 cents apart are a chord, and have no rule.
- A pair that's out of tune can't be told if one string is more than about 11 dB softer.
- A pair is judged every 0.1 s, so its answer changes no faster than that, but for a pluck or a change of note. It isn't together until about 0.7 s after a pluck.
- A click hides the answer for about 0.1 s, unless it's taken for a pluck.

### The slow needle
- Its mean is of the ordinary readings, one for each 10 ms, and moments with no reading are left out. The degree, the octave, the cents and the Hz are all the mean's.
- Strokes within 45 cents, or 30 over ringing strings, are one note. She has left a note in any of these cases:
  - Within 0.2 s of a pluck's first reading, the reading is further than that from the note that was sounding, whatever came before. Where both plucks start up to 20 cents sharp, it's enough that the second starts 45 cents flat of where the first did.
  - If the note that was sounding had a vibrato, README.md's distances apply instead, over ringing strings too. It had one if the reading both rose and fell by 3 cents within the last half second's strokes, or by 10 over ringing strings. A pluck isn't counted from a vibrato whose mean is of under 0.2 s.
  - With or without a pluck, the reading jumps to over 45 cents from all those in the mean, and all those of the last 0.3 s. Over ringing strings it's 30 cents.
  - The readings have strayed over 75 cents from their mean, and there has been a blank or such a jump since she last rested for half a second. A string that was plucked before may still ring, too faintly to be noticed.
  - Over ringing strings, 18 readings in a row are over 5 cents to one side of the mean, and haven't turned back. That's a slide, or a vibrato of under about 3 Hz.
- It then keeps up with the reading for as long as that goes on the same way, so the mean begins where her finger stops.
- Where a vibrato leaves it unclear whether she has changed note, those cases decide, and rule 11 gives way to them.
