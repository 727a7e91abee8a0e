// Sets a scene in a room, and plays it. Pitches are in cents above C3, and times are in seconds.
#ifndef STAGE_H
#define STAGE_H

#include "../chance.h"
#include "../judge.h"
#include "../rooms.h"
#include "../tones.h"

// A note has to be read this long after its pluck, or if a dying sound hides it, this long.
static const double prompt = 0.12, patient = 0.25;

// Any scene can be played in any room. This is the one that the next is in.
extern Room room;

// The tuner has been on for `lead` before the scene's time 0.
Scene scene_after(double lead, double seconds);

// A fan swells and ebbs, so its level can't be learned in the moment before her first note.
Scene new_scene(double seconds);

// Each pluck has a click and a timbre of its own, and often an overtone above its fundamental.
void pluck(Scene *scene, double cents, double at, double until, double level);

// With no `tones`, it's a pluck with a click, and a timbre that changes as it fades.
void pluck_in(Tones *tones, Scene *scene, double cents, double at, double level);

// Records that she played a note, and returns it for the caller to synthesize.
Note next_note(Scene *scene, double cents, double at, double until, double level);

bool is_beside(double cents, double string);

// Adds the room's echo, and plays the scene to the tuner.
Heard perform(Scene *scene);

#endif
