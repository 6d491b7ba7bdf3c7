// Pitches in quarter tones, and their names.

// The number of quarter tones above C-1, which is twice the MIDI note number.
pub type Pitch = Int

const per_octave = 24
pub const middle_c: Pitch = 120
const a4: Pitch = 138
const a4_hz = 440.0

// Returns the frequency's place on the scale of pitches, before rounding.
fn exact_pitch(hz: F64) -> F64 { F64(a4) + F64(per_octave) * (hz / a4_hz).log2() }

pub fn nearest(hz: F64) -> Pitch {
  exact_pitch(hz).round().to_int() else panic("a frequency is positive and finite")
}

// Returns how far the frequency is above its nearest pitch, from -25 to 25 cents.
pub fn cents_off(hz: F64) -> F64 { 50.0 * (exact_pitch(hz) - F64(nearest(hz))) }

pub fn is_within_50_cents(hz: F64, pitch: Pitch) -> Bool {
  (exact_pitch(hz) - F64(pitch)).abs() <= 1.0
}

const semitone_names: List<Text> = ["C", "C#", "D", "D#", "E", "F", "F#", "G", "G#", "A", "A#", "B"]

// Middle C is C4, and a + raises a note by a quarter tone: C4, C+4, C#4, C#+4, D4.
pub fn name(pitch: Pitch) -> Text {
  step = pitch.floor_mod(per_octave)
  quarter = if step % 2 == 1 { "+" } else { "" }
  "{semitone_names[step / 2]}{quarter}{pitch.floor_div(per_octave) - 1}"
}

// A letter in an octave, and how many quarter tones the pitch lies above that.
pub data Spelling { letter: Str, octave: Int, raised_by: Int }

// Spells a pitch as `name` does, but only in the octaves 0 to 9, as a range or a score has to be.
pub fn spell(pitch: Pitch) -> Spelling {
  octave = (pitch.floor_div(per_octave) - 1).clamp(0, 9)
  step = pitch - (octave + 1) * per_octave
  semitone = (step / 2).clamp(0, 11)
  natural = if semitone_names[semitone].ends_with("#") { semitone - 1 } else { semitone }
  Spelling { letter: semitone_names[natural], octave, raised_by: step - 2 * natural }
}

table accidental_steps(accidental: Str) -> Int? {
  "b"  => -2
  "b+" => -1
  ""   => 0
  "+"  => 1
  "#"  => 2
  "#+" => 3
  else => none
}

// Reads a name whose octave is from 0 to 9. It may use a flat, as in Bb3.
pub fn parse(text: Str) -> Pitch? {
  if text.size < 2 or not text.is_ascii() { return none }
  semitone = try semitone_names.find(text[..1])
  steps = try accidental_steps(text[1..text.size - 1])
  octave = try text[text.size - 1].to_digit(10)
  (Int(octave) + 1) * per_octave + 2 * semitone + steps
}
