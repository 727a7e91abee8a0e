# Oud tuner
A pitch-tracking library for a tuner's C firmware. It tells an oud player how far each note sits from the nearest degree of her maqam.
