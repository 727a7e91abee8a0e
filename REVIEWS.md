# Reviews

## 2027-01-07, at cfed134
I built the C library and drove it from a caller of my own, asking both needles every 10 ms. I tried most of the slow needle's ticket cases, 4,800 random vibratos, 2,000 random tunes in Rast (single strings, pairs, ringing open strings and vibrato), and 1,400 octave leaps over a ringing string. I also tried slides, trills, tremolos, clipping, clicks, ten minutes of noise, sample rates at and between the limits, notes at and above the top of the range, and bad arguments to the small caller. Nothing crashed or was slow. With the switch off, all 2,000 tunes gave the same readings and pairs as the library from before the slow needle. I didn't try a fan, hum or an echo.

The inputs below use the ticket's sound: 48 kHz, no noise, Rast (0, 200, 350, 500, 700, 900, 1050) on 130.8128 Hz, and pitches in cents above that. A pluck is harmonics 1 to 6 from phase zero, at 4,000 / k. It rises over 1 ms, and falls by e every 0.7 s, or every 2 ms once it's damped. Times are from the first pluck, which is 0.2 s into the take. A note is damped as the next is plucked, unless it's said to ring on.

### Bugs
1. **An octave leap is missed for as long as the note rings, after a short phrase over an open string.** This is with either needle.
   - Input: 0 at 0 s. Then -1200 at 0.25 s, which rings on. Then -1000 at 0.45 s, and 200 at 0.95 s.
   - Right answer: from 1.07 s, the second degree in octave 0, at 146.8 Hz. That's the spec's prompt leap, and rules 3 and 6. One string rings, and the note is as loud as it was, and isn't thin.
   - What it did: every reading up to the take's end, at 4 s, is the damped note, in octave -1 at 73.4 Hz, and 99 or 100% sure. The same happens with 500, -700, -850 and 350.
   - It isn't one of README.md's rare misreadings. With random phases and levels, each note up to 4 cents off, and the third note 0.15 to 0.21 s after the second, 268 of 300 such phrases failed. Without the first note 2 of 300 did, and with the third note 0.25 to 0.4 s after the second, 3 did.

2. **The slow needle calls a correct half-flat sharp, when she comes back to it from a short note.**
   - Input: 350 at 0 s, 400 at 0.5 s and 350 at 0.75 s, with no vibrato.
   - Right answer: in tune from 0.87 s, as the ordinary needle is. README.md says that a note plucked a quarter tone or more away is shown 120 ms after the pluck, and rule 1 says that it's in tune. NOTES.md's "all those of the last 0.3 s" allows what happens, but conflicts with both.
   - What it did: 14 cents sharp at 0.87 s, and over 5 until 0.99 s. With -500 plucked 0.5 s earlier and ringing on, it's 44 cents sharp at that point, against rule 6 too.
   - If she plucks 350 and 400 by turns, four a second, to compare them, then from the fifth pluck the needle stands still at 375, which she never played.

3. **The slow needle names the wrong degree for a pluck that follows a short slide.**
   - Input: 350 at 0 s, which slides evenly to 450 from 0.4 to 0.5 s. Then 350 is plucked at 0.8 s.
   - Right answer: in tune from 0.92 s, as the ordinary needle is. The pluck is a semitone from the note that was sounding, so README.md's 120 ms applies. So does rule 1.
   - What it did: 68 cents sharp at 0.92 s, and over 5 until 1.2 s. With 400, 500 and 400, it names the fourth degree, where the third is nearest.

4. **The slow needle misses her correction from a piano's third to Rast's, if the plucks start a little sharp.**
   - Input: 400 at 0 s and 350 at 0.8 s, with no vibrato. Each starts 10 cents sharp, which falls by e every 0.1 s, as a hard pluck does.
   - Right answer: about 6 cents sharp at 0.92 s, and in tune from about 0.96 s, as the ordinary needle is. It's a pluck a quarter tone away, as in bug 2, and it's the spec's own example.
   - What it did: 45 cents sharp at 0.92 s, 24 at 1.12 s, and over 5 until 1.29 s.

5. **Over two ringing strings, a steady half-flat is shown a quarter tone sharp now and then.** This is with either needle.
   - Input: -300 at 0 s and -700 at 0.25 s, which both ring on. Then -850 at 0.45 s.
   - Right answer: the third degree in tune, or no reading. The note is about 1 dB louder than the two together, and README.md and NOTES.md say that such a note gets no reading where it can't be made out.
   - What it did: 53 cents sharp, and up to 77% sure, from 0.73 to 0.76 s and from 0.87 to 0.90 s, and twice more near 1.9 s. The slow needle is 13 to 53 cents sharp from 0.73 to 1.06 s. Plucked half as hard again, the note is read correctly.

### Known gaps, for the owner to decide
README.md or NOTES.md names each of these. All are with the slow needle.
- **A correction while she uses a vibrato.** 400 at 0 s and 350 at 0.8 s, each with a vibrato of only 5 cents at 5 Hz, is shown 45 cents sharp at 0.92 s, and over 5 until 1.26 s. So the quarter tone's 120 ms hardly applies to a student who uses the switch for what it's meant for.
- **A vibrato in a tremolo.** README.md says that it's pulled "a few cents". One of 40 cents at 7 Hz on 350, under eight strokes a second, swings from 21 flat to 20 sharp. One of 40 cents at 4 Hz, begun afresh with a pluck every 0.4 s, is always sharp, by 2 to 16 cents. Both are the plain mean that the ticket asks for, but neither is the middle that rule 12 promises.
- **A vibrato over a ringing string.** With -1200 at 0 s ringing on, 1050 at 0.8 s, with 40 cents at 6 Hz, is shown up to 28 cents sharp, where the plain mean is within 6. Over -500, a vibrato of 30 cents at 2.5 Hz on 350 swings by 24 cents either way, where the plain mean is within 6. Rule 12 sets no lowest speed.
- **A slide on a lone string.** From 350 to 850, between 0.6 and 0.9 s, it's still 199 cents flat 0.2 s after she stops. That's the ticket's mean, but it's another degree.

## 2027-01-07, at d272fa7
I looked where the review above didn't: in rooms, and at sounds that start or stop less cleanly than the tests' do. Through a C caller of my own, I played some 34,000 random takes in hum, buzz, hiss, a fan, a motor's tone and an echo. They had lone notes, scales, leaps after a rest or a fade, hammer-ons, turned pegs, soft attacks, slow dampings, body knocks and a metronome's beep, and vibratos, tremolos and slides with the slow needle. Pairs were bright, clipped, unevenly fading, retuned, or over a drone or a sympathetic string, at 8 to 48 kHz. I also tried reference tones, power-on in mid-note, and gaps in the audio. Nothing crashed. In 12,000 takes of pairs and single strings, none was wrongly called together or apart. I didn't try the earlier bugs again, since the code hasn't changed.

The sound and the times are as in the review above. I saw each bug's first input through the small caller too, on audio from a second synthesizer. Each happens with either needle, and lasts for as long as the note is read.

### Bugs
1. **In an echo, a quick leap up an octave is missed.**
   - Input: 350 at 0 s and 1550 at 0.25 s. The whole sound is added again 80 ms later, at 0.2 of its amplitude, which is 14 dB under.
   - Right answer: from 0.37 s, the third degree in octave 1, at 320.2 Hz, as it is with no echo. That's the spec's prompt leap and rule 3, and NOTES.md says that the rules hold with an echo that's 10 dB under.
   - What it did: octave 0, at 160.1 Hz and 100% sure, until the reading ends at 4.6 s. The leap is missed from every degree from -1200 to 1200.
   - It isn't one of README.md's rare misreadings, of 29 in 6,000 with an echo. With `synth_echo` 10 dB under and lasting 0.6 s, which is the edge of what the tests draw, 106 of 300 such leaps were missed, with random notes and phases. So were 30 when the leap came at 0.5 s, and none at 1 s. With an echo of 0.3 s, 9 were.

2. **If the last note takes a moment to die, a leap is missed, or a deep note is shown that she never played.** The tests stop a string within about 5 ms, or let it ring on. A soft finger is in between.
   - Input: 350 at 0 s and 1550 at 0.25 s. Once it's damped, the first note falls by e every 50 ms, and not every 2.
   - Right answer: 320.2 Hz from 0.37 s, by rule 3. NOTES.md's 10 ms is only for damping the newest note.
   - What it did: 160.1 Hz, 100% sure, to 4.6 s. With random notes and phases, 156 of 300 such leaps were missed, and 13 when the leap came at 0.5 s. At 30 ms, 63 of 300 leaps at 0.2 s were missed. At 2, 20 or 100 ms, none was.
   - With the same damping, -1200 at 0 s and -150 at 0.5 s reads as 60.0 Hz, 100% sure, where it's 120.0. That's lower than either note, against rule 6. It's read correctly if the first note rings on.
   - In hum, 20 ms is enough. Add sines of 60, 120 and 180 Hz, at 100, 100 and 60, from power-on, and put the first pluck 2.2 s into the take. Then -150 at 0 s and 1050 at 0.5 s stays at 120.0 Hz, where it's 239.9, and 350 followed by 2250 stays at 160 Hz. At 30 ms, -500 followed by 2250 is shown as the fifth degree, 36 cents flat, at 96.0 Hz. It's the seventh, in tune, at 479.8 Hz.

3. **A pluck that makes the body knock reads as a deep note, and may be the wrong degree.**
   - Input: 1550 at 0 s, as the first note since power-on. With it comes a knock: a sine of 110 Hz from phase zero, at 4,000, which falls by e every 20 ms.
   - Right answer: the third degree in tune, at 320.2 Hz, by rules 1, 2 and 4. The knock is shorter than NOTES.md's 30 ms, far softer than the 15,000 of tests/studio.tests, and long gone while the note rings.
   - What it did: the sixth degree in octave -1, 52 cents flat, at 106.7 Hz and 100% sure, to 4.4 s. In the same way, 1050 with a knock of 120 Hz at 3,000 reads an octave low.
   - With random notes from 0 to 2400 and knocks from 90 to 130 Hz, 44 of 300 first notes were misread, or 127 at 25 ms. None was at 15 ms.
   - Later notes need a louder knock. Play 0 at 0 s, damp it at 0.5 s, and pluck 1550 at 1.5 s, with the knock at 8,000 and 25 ms. That's 52 cents flat of the sixth too, and 148 of 300 such notes were misread.

### Known gaps, for the owner to decide
NOTES.md allows the first two, and has no rule for the third.
- **A soft reference tone leaves the tuner deaf until she pauses.** Sound a sine of 440 Hz at 800 for 15 s, and start a scale 0.2 s after it stops, with a pluck every 0.8 s at 1,500 / k. None of 75 notes gets a reading, in a minute of a silent room. They're read with no tone first, or after a pause of 3 s.
- **A microphone that wakes late makes hum a note.** With bug 2's hum, and zeros for the first 20 ms, it shows 60 Hz at 100% sure for 2 s, with nobody playing.
- **A string that rings in sympathy takes over the reading.** With 0 at 0 s, let -1197 swell to 400 / k over 0.3 s, and fall by e every 1.5 s. From 2.1 s it's shown in place of her note, 100% sure, though she never plucked it.
