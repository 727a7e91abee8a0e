# Notes

## Rules that must always hold
1. A half-flat that I play correctly reads as in tune. I'm always measured against the nearest degree of my own table, and sharp is never shown as flat.
2. The reading stays in its octave while my note fades, even when an overtone is louder than the fundamental.
3. When I really leap an octave, up or down, the reading follows within 120 ms.
4. Pick clicks, silence and the noise of the room get no reading at all, whatever my microphone's offset.
5. No sound, and no table that I type in, can crash or hang the tuner.
6. Over strings that still ring, I'm shown the note that I just plucked, in its own octave even when an overtone is louder than the fundamental, and never a deep one that I didn't play. A real bass note still reads as the bass.
7. I can watch the needle through a tremolo, whether or not other strings ring.
8. However long I practice, the tuner hears me as well as it did at the start. A note that's missed or misread costs only that note.
9. When I slide over ringing strings, I'm shown where my finger stopped, in its own octave, and never left on a pitch that I've gone from.
10. I'm never told that a pair is together when it's out of tune with itself, nor that one string is two.
11. Both strings of a pair are measured from the degree that I'm shown, and sharp is never shown as flat.
12. With the slow needle, I'm shown the middle of my vibrato, and not its swings.
13. With the slow needle off, every answer is as if there were no such switch.
14. A knock, a damped note or an echo that has died away never decides which note I'm shown, or its octave. A note that really rings still holds its octave as it fades, and a real bass still reads as the bass.
15. With the slow needle, a note that I pluck a quarter tone or more from the last is shown as itself.

## Other rules
- The rules hold with an echo that's at least 10 dB under the oud, and a fan that's at least 48 dB under full scale. An echo is one reflection that's 10 to 150 ms late, or a reverberation of up to 0.6 s.
- They hold for a pluck that comes with a knock of up to 30 ms and up to twice the amplitude of its strongest harmonic, and after a damping of up to 50 ms. Each time is that in which the sound falls by e.
- They hold for a slide or a vibrato over ringing strings. They needn't for a tremolo of over ten plucks a second, or a knock that rings for over 30 ms.
- They hold for a vibrato of up to 40 cents either way and 7 Hz, with four reads in five.
- Where a knock, a damped note or an echo still hides the answer at 120 ms, the right note may take until 250 ms. That's an exception to rules 3, 6 and 15.
- A note that's plucked while the last one is still sliding, or within 0.1 s of that, needn't be read as surely as any other. It's an exception to rule 6.
- Fewer deep notes aren't worth more notes an octave high, but for the few thin notes in hum that are misread today.
- Where a click can't be told from a soft pluck an octave up, today's balance stands: about 1 in 300 of the dullest leaps is missed, and 6 clicks in a hundred on a faded pair lose the octave.
- A stiff string is measured by its period, which its overtones pull a few cents sharp.
- A scale repeats at every octave. A maqam whose upper octave differs, such as Saba, lists both forms of a degree, and either then counts in any octave.
- "Promptly" is 120 ms from the pluck.
- The firmware's processor is a 64-bit one.
- The levels below assume that an ordinary pluck peaks within some 25 dB of full scale.
- The tonic is from 20 to 20,000 Hz. A table has at least one degree, each from -12,000 to 12,000 cents, in any order. Of two that are as near, the earlier wins.
- The firmware decides how many cents count as in tune. The demo allows 5.
- With no other string ringing, each pluck or click blanks the reading for about 50 ms, so the firmware may want to hold its needle that long in a tremolo. A different note that's unclear at first may take up to 100 ms.
- With the slow needle off, the reading is smoothed, and trails a slide by about 50 ms. A new pluck starts it afresh.
- A pair of strings that disagree slightly gives one reading between the two, nearer the louder. It may waver, or drop out, where their beat is quietest.
- From 120 ms after its pluck, the newest note reads as itself, in its own octave. That's so over one ringing string, whatever was played in between, if it's plucked with at least a quarter of the amplitude that the string was. It's so over several if it's 6 dB louder than all of them together. Where they're louder and it can't be made out, there's no reading. Softer notes over one string have no rule, and nor do strings that are struck together, as a chord.
- Over ringing strings, that holds for a string or a pair whose odd harmonics start with at least a twentieth of its power. A thinner note may read an octave high. A lone note needs about a fiftieth. Beside a fan, or other noise that has a pitch and isn't mains hum, what's under a lone note's overtone also has to be about 5 dB louder than the room, or it's taken for the room's.
- If the newest note is damped, the reading goes back to the loudest string that's left. With three or more left, there may be none. A note that's an overtone of a ringing string has to be stopped within about 10 ms, or its reading may stay for as long as that string rings.
- A note that's plucked again blanks the reading for about 50 ms over ringing strings too, if it's loud enough to have to be read. So at up to ten plucks a second, at least half of the reads give the note, and none gives another.
- Over ringing strings, the reading that comes back after a pluck may be the last one, until the pluck has been measured at about 100 ms. So a small correction, or a leap up an octave, shows a stroke late.
- Over ringing strings, the blank after a different note or a click lasts up to 100 ms.
- Over ringing strings, a slide may blank the reading as it starts, and is trailed by about 100 ms. A note that's softer than the strings may go blank once it has slid most of a semitone, and stay so until the next pluck.
- Over several ringing strings, the confidence is the note's share of the sound, which includes any of their partials that lie on its own. The reading ends once that share has fallen to a quarter of what it was. One string, or several that repeat together, are canceled instead, and don't lower the confidence.
- A note has to be 9 dB louder than the room to be read, and is dropped at 6 dB. If the room's noise swells and ebbs, as a fan's does, the 9 dB are over its swells. Beside such noise, it takes 18 dB in the first second after power-on. So it does in any room, if the note comes within about 0.1 s of power-on. Confidence falls as a note nears the room's level, or gets noisier.
- Levels over the room are counted from the room as it really is. What she plays is no part of it, whether or not it's read. But a sound with no pluck that can be made out may be taken for it: a note that's only a few dB over the room, or a soft tremolo that's as even as a hum.
- The room is learned in her rests, from about 2 s after the last pluck, damping or click. A room that goes quiet is learned in about 3 s, and needn't be until she pauses. Breaks of half a second teach it more slowly: a fan that has come on until it gets no reading, and a room that has gone quiet to within 9 dB. A fan that has been learned stays so for as long as she plays.
- Within 27 dB of the room, the reading moves to a new pitch only by a slide, after a pluck or a damping, or after a silence.
- Beside a fan, the last note is kept after a rest, so a soft note at one of its overtones may read as it.
- A sound that's there at power-on is taken for the room if it's more than 40 dB under full scale. A hum that starts later, or is hidden by a click at power-on, reads as a note until it's learned. That takes 2 s of it alone, in stretches of at least a third of a second, whatever is played in between. A steady tone that's not near 50, 60, 100, 120, 150 or 180 Hz takes 10 s. Both are for a sound that's more than 34 dB under full scale, and a louder one takes longer.
- A constant that's added to every sample isn't sound. Up to a quarter of full scale either way, and so long as nothing clips, it changes no reading, from power-on onward.
- A steady tone within 28 dB of full scale is never taken for the room, so a reference tone is read for as long as it lasts.
- A pitch more than a semitone or two outside A1 to C6 gets no reading of its own. One above the range gets none at all, and one below it may read as its overtone.

## How a pair stands
- The firmware can ask at any time, and asking changes nothing. It's refused just as a reading is. The answer is "no note" exactly when there's no reading, and otherwise "can't tell", "together" or "apart". One string is together.
- Apart gives the lower string and the upper, in Hz and in cents from the degree and octave that the reading names, even if one lies nearer another degree. Each is right to 2 cents, though a stiff one may be as sharp as it reads alone.
- It has to tell for a note from E2 to C5 that's being read, 30 dB or more over the room, whose strings are plucked within 10 ms and are within 6 dB of each other. From 0.8 s after the pluck, strings within 3 cents are together, and those from 6 to 60 cents are apart. At 20 cents or more, that's from 0.4 s. It doesn't drop out where the beat is quietest, so long as there's a reading.
- It needn't tell if the tone is nearly a sine, where "can't tell" is better than a guess.
- Levels are measured at the moment of asking, and not at the pluck.
- README.md's rates for misjudged pairs are limits.
- Over ringing strings, the note has to be 12 dB louder than all of them. It needn't tell if one lies on the note's overtone, or the note on one's overtone, to within a semitone.
- After a peg is turned, or a slide, it tells again from 0.8 s after the stop. Until then it may trail.
- Each pluck starts afresh. From 120 ms after it, nothing of an earlier pluck is shown. In a tremolo it may never tell.
- One string is never apart, though it's stiff, slides, has a vibrato or starts sharp. Trailing aside, strings from 6 to 100 cents apart are never together, unless one is over 12 dB softer. Any wider is a chord, and has no rule.
- An older ringing string is never taken for the note's partner. One within a semitone of the note has no rule.
- A pair is judged every 0.1 s, so its answer changes no faster than that, but for a pluck or a change of note. It isn't together until about 0.7 s after a pluck.
- A click hides the answer for about 0.1 s, unless it's taken for a pluck.
- A pair that's out of tune can't be told if one string is more than about 11 dB softer, and may be together if it's over 12 dB softer.
- The tuner's whole state is at most 32 KB. Asked every 10 ms, it takes at most twice as long as it would with only its readings.

## The slow needle
- It's off at power-on. The firmware can flip it at any time, and the very next answer is as if it had always been that way.
- While it's on, the reading's pitch is the mean, in cents, of the last half second's readings with it off, one for each 10 ms. Moments with no reading are left out. The degree, the octave, the cents and the Hz are all that pitch's.
- It changes neither when there's a reading nor how sure that is. Nor does it change how a pair stands, or its strings' Hz. Their cents are from the degree that it shows.
- The mean starts afresh when she leaves the note, so that she's never shown a mean of two. Strokes within 45 cents, or 30 over ringing strings, are one note. She has left it in any of these cases:
  - Within 0.2 s of a pluck's first reading, the reading is over 45 cents from the note that was sounding, whatever came before that. Over ringing strings it's 30 cents. Where both plucks start up to 20 cents sharp, it's enough that the second starts 45 cents flat of where the first did.
  - If the note that was sounding had a vibrato, that's counted from its mean, is 45 cents over strings too, and has to be 10 cents past its swings. It had one if the reading both rose and fell by 3 cents within the last half second's strokes, or by 10 over ringing strings. A pluck isn't counted from a vibrato whose mean is of under 0.2 s.
  - With or without a pluck, the reading jumps to over 45 cents from all those in the mean, and all those of the last 0.3 s. Over ringing strings it's 30 cents.
  - The readings have strayed over 75 cents from their mean, and there has been a blank or such a jump since she last rested for half a second. A string that was plucked before may still ring, too faintly to be noticed.
  - Over ringing strings, 18 readings in a row are over 5 cents to one side of the mean, and haven't turned back. That's a slide, or a vibrato of under about 3 Hz.
- It then keeps up with the reading for as long as that goes on the same way, so the mean begins where her finger stops.
- Where a vibrato leaves it unclear whether she has changed note, those cases decide, and rules 12 and 15 give way to them. README.md gives the limits.
- Any smaller correction takes half a second to show in full. So does a slide on a lone pluck after a rest.
