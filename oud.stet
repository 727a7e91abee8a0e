// A pitch tracker for an oud tuner's firmware, which measures each note against a maqam.
