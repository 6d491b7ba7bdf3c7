// The instruments of an ensemble, and their ranges.
import ./pitch { Pitch }

pub data Instrument { name: Text, lowest: Pitch, highest: Pitch } where lowest <= highest

pub fn Instrument.can_play(self, note: Pitch) -> Bool { @lowest <= note <= @highest }

// These are the practical ranges, as they sound. Keyboards and harps aren't here, since they can't
// play quarter tones.
pub table Standard | range: Str {
  piccolo          | "D5:C8"
  flute            | "C4:C7"
  alto_flute       | "G3:G6"
  oboe             | "A#3:G6"
  english_horn     | "E3:A5"
  clarinet         | "D3:G6"
  bass_clarinet    | "C#2:F5"
  alto_sax         | "C#3:G#5"
  tenor_sax        | "G#2:D#5"
  bassoon          | "A#1:D#5"
  contrabassoon    | "A#0:A#3"
  horn             | "B1:F5"
  trumpet          | "E3:A#5"
  trombone         | "E2:D5"
  tuba             | "D1:F4"
  soprano          | "C4:A5"
  alto             | "F3:D5"
  tenor            | "C3:A4"
  bass             | "E2:E4"
  violin           | "G3:E7"
  viola            | "C3:E6"
  cello            | "C2:A5"
  double_bass      | "E1:G4"
}

pub table Problem | message: Str {
  no_name         | "needs a name"
  unknown         | "isn't one of `overtones instruments`, so give its range, as in saw=C4:C7"
  bad_range       | "needs a range such as Bb3:F#+6"
  upside_down     | "has its lowest note above its highest"
}

pub data BadInstrument { entry: Text, problem: Problem }

// Reads a standard instrument's name, or NAME=LOW:HIGH.
fn parse_instrument(entry: Str) -> Instrument {
  (name, given_range) = entry.cut('=')
  if name.is_empty() { fail Problem.no_name }
  range = given_range else Standard.from_name(name)?.range else fail Problem.unknown
  (low, some(high)) = range.cut(':') else fail Problem.bad_range
  lowest = pitch.parse(low) else fail Problem.bad_range
  highest = pitch.parse(high) else fail Problem.bad_range
  if lowest > highest { fail Problem.upside_down }
  Instrument { name, lowest, highest }
}

// Reads instruments that are separated by commas.
pub fn parse_ensemble(text: Str) -> List<Instrument> {
  text.split(',').map(entry => {
    parse_instrument(entry.trim()) catch problem { fail BadInstrument { entry, problem } }
  })
}
