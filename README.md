# overtones

Follows the overtones of a recorded sound through time, and reduces them to chords that an ensemble
could play.
