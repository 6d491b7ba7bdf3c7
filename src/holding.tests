import ./analysis { analyze }
import ./ensembles { Ranges, ensemble_of, high_in_noise }
import ./partial { PartialId, Point }
import ./pitch { Pitch }
import ./settings { Settings }
import ./sounds { noise, sine, sound }

// Each tone is a frequency and an amplitude. Give the loudest first, so that their positions are
// those of their partials.
fn steady(tones: [(F64, F64)]) -> Analysis {
  recording = sound(100ms, time => tones.sum(((hz, amplitude)) => amplitude * sine(hz, time)))
  analyze(recording, Settings {})
}

fn had(name: Str, partial_id: PartialId) -> Note? {
  Note { pitch: try pitch.parse(name), partial_id, point: Point { frame: 0, peak: 0 } }
}

// Makes the step before, in which every note had this age.
fn aged(parts: [Note?], age: Age = 1) -> AgedChord {
  AgedChord { chord: Chord { frame: 0, parts }, ages: List.filled(parts.size, age) }
}

// Gives each player's note and its partial, or a dash.
fn played(
  analysis: Analysis,
  before: [Note?],
  ensemble: Str,
  hold: Hold = 6.0,
  min_steps: Int = 1,
  age: Age = 1,
) -> Text {
  players = instruments.parse_ensemble(ensemble)
  holding = Holding { hold, min_steps }
  after = chord_after(IndexedAnalysis(analysis), aged(before, age), 5, players, holding)
  after.chord.parts
    .map(part => part.map(note => "{pitch.name(note.pitch)}/{note.partial_id}") else "-")
    .join(" ")
}

test "a partial stays with its player, though another would suit it better" {
  analysis = steady([(880.0, 0.4), (330.0, 0.1)])
  expect played(analysis, [], "flute,cello") == "A5/0 E4/1"
  expect played(analysis, [none, had("A5", 0)], "flute,cello") == "E4/1 A5/0"
}

// The tones are 6.02 dB apart.
test "a partial that was played gives way only to one that's louder by more than the hold" {
  analysis = steady([(660.0, 0.4), (440.0, 0.2)])
  expect played(analysis, [had("A4", 1)], "violin", each(0.0, 6.0)) == "E5/0"
  expect played(analysis, [had("A4", 1)], "violin", each(6.1, 1e9, F64.infinity())) == "A4/1"
}

test "a partial keeps its written pitch for 50 cents, and then takes its nearest" {
  (cents, expected) = each((-51.0, "G#+4/0"), (-49.0, "A4/0"), (49.0, "A4/0"), (51.0, "A+4/0"))
  analysis = steady([(440.0 * 2.0.pow(cents / 1200.0), 0.5)])
  expect played(analysis, [had("A4", 0)], "violin") == expected
}

test "a range applies to the written pitch, and nobody else takes a partial that leaves it" {
  before = [had("A4", 0), none]
  expect played(steady([(452.0, 0.5)]), before, "glass=A4:A4,viola") == "A4/0 -"
  expect played(steady([(454.0, 0.5)]), before, "glass=A4:A4,viola") == "- -"
}

// The quieter tone is nearest to A+7, and is 6.02 dB down.
test "the hold settles a contest for one pitch, and the loser takes no other" {
  analysis = steady([(3500.0, 0.4), (3600.0, 0.2)])
  ensemble = "piccolo,whistle=C7:C8"
  expect played(analysis, [had("A7", 1), none], ensemble, 6.1) == "A7/1 -"
  expect played(analysis, [had("A7", 1), none], ensemble, 6.0) == "- A7/0"
  expect played(analysis, [had("A7", 1), had("A7", 0)], ensemble, F64.infinity()) == "- A7/0"
}

// The tones are 46 dB apart.
test "a young note keeps its player, however loud another partial is" {
  analysis = steady([(660.0, 0.8), (440.0, 0.004)])
  expect played(analysis, [had("A4", 1)], "violin", 0.0, min_steps: 3, age: each(1, 2)) == "A4/1"
  expect played(analysis, [had("A4", 1)], "violin", 0.0, min_steps: 3, age: each(3, 4)) == "E5/0"
}

// The louder tone was written as G7, and has glided to A7.
test "a young note wins its pitch from another player's partial, whatever the hold is" {
  analysis = steady([(3500.0, 0.4), (3600.0, 0.2)])
  before = [had("A7", 1), had("G7", 0)]
  hold = each(0.0, 6.0, F64.infinity())
  expect played(analysis, before, "piccolo,piccolo", hold, min_steps: 2) == "A7/1 -"
  expect played(analysis, before, "piccolo,piccolo", hold, min_steps: 1) == "- A7/0"
}

test "the loser of a pitch isn't played, even if the winner can't be" {
  analysis = steady([(3490.0, 0.4), (3550.0, 0.2)])
  expect played(analysis, [had("G7", 0), none], "glass=G7:G7,piccolo", min_steps: each(1, 2))
    == "- -"
}

test "cuts_short notices a young note that's dropped while it still rings" {
  analysis = steady([(660.0, 0.4), (440.0, 0.2)])
  chord = Chord { frame: 5, parts: [each(had("E5", 0), had("A4", 0), had("A+4", 1), none)] }
  expect cuts_short(analysis, aged([had("A4", 1)]), chord, 2)
  expect not cuts_short(analysis, aged([had("A4", 1)], age: 2), chord, 2)
  expect not cuts_short(analysis, aged([had("G4", 1)]), chord, 2)
}

// The rest of this file is a plain model, written from the rules and not from the code.
type Wish { partial_id: Int, pitch: Pitch, weight: F64, player: Int?, is_owed: Bool = false }

fn Wish.beats(self, other: Wish) -> Bool {
  @pitch == other.pitch and not other.is_owed and (@is_owed or @weight > other.weight)
}

// `owed` is how many more steps each player has to hold their note for.
fn wishes(analysis: Analysis, before: [Note?], owed: [Int], frame: Int, hold: F64) -> List<Wish> {
  var all = List<Wish>()
  for at, partial in analysis.partials {
    peak = analysis.peak_at(partial.points.first_where(point => point.frame == frame) else continue)
    var wish = Wish {
      partial_id: at,
      pitch: pitch.nearest(peak.hz),
      weight: peak.power,
      player: none,
    }

    for player, part in before {
      if part is some(note) and note.partial_id == at {
        wish.player = player
        wish.weight *= 10.0.pow(hold / 10.0)
        written_hz = 440.0 * 2.0.pow(F64(note.pitch - 138) / 24.0)
        if (1200.0 * (peak.hz / written_hz).log2()).abs() <= 50.0 {
          wish.pitch = note.pitch
          wish.is_owed = owed[player] > 0
        }
      }
    }

    all.push(wish)
  }

  all.filter(wish => not all.any(other => other.beats(wish)))
}

// Tries every way of giving the players from `player` on a rest or a wish. Returns the most weight
// that they can play, and the least distance from the middles of their ranges that goes with it.
fn best(left: [Wish], ensemble: [Instrument], player: Int) -> (F64, Int) {
  instrument = ensemble.get(player) else return (0.0, 0)
  if left.first_where(wish => wish.is_owed and wish.player == player) is some(held) {
    rest = best(left, ensemble, player + 1)
    return (rest.0 + held.weight, rest.1 + off_middle(instrument, held.pitch))
  }

  var (most, least) = best(left, ensemble, player + 1)
  for wish in left {
    if not instrument.can_play(wish.pitch) or (wish.player else player) != player { continue }
    others = best(left.filter(other => other.partial_id != wish.partial_id), ensemble, player + 1)
    (weight, distance) = (others.0 + wish.weight, others.1 + off_middle(instrument, wish.pitch))
    if weight > most + 1e-12 or (weight > most - 1e-12 and distance < least) {
      (most, least) = (weight, distance)
    }
  }

  (most, least)
}

fn off_middle(instrument: Instrument, note: Pitch) -> Int {
  (2 * note - instrument.lowest - instrument.highest).pow(2)
}

// High in noise, partials wander, and often want the same pitch.
test "each step of noise is the model's best, and is voiced as well" (seed: Int, ranges: Ranges) {
  analysis = analyze(noise(100ms, seed), Settings { window: 40ms, min_length: 0s })
  ensemble = ensemble_of(ranges, high_in_noise)
  (hold, min_steps) = (each(0.0, 6.0), each(1, 3))
  indexed = IndexedAnalysis(analysis)
  var before = AgedChord.empty(), owed = List.filled(ensemble.size, 0)
  for frame in 0..analysis.frames.size by 2 {
    wanted = wishes(analysis, before.chord.parts, owed, frame, hold)
    after = chord_after(indexed, before, frame, ensemble, Holding { hold, min_steps })
    var weight = 0.0, distance = 0
    for player, part in after.chord.parts {
      note = part else continue
      wish =
        wanted.first_where(one => one.partial_id == note.partial_id) else panic("it lost its pitch")
      expect note.pitch == wish.pitch and (wish.player else player) == player
      weight += wish.weight
      distance += off_middle(ensemble[player], note.pitch)
      is_held = before.chord.parts.any(
        last => last?.partial_id == note.partial_id and last?.pitch == note.pitch
      )
      expect after.is_held(player) == is_held
      owed[player] = if is_held { owed[player] - 1 } else { min_steps - 1 }
    }

    (most, least) = best(wanted, ensemble, 0)
    expect weight.is_near(most, 1e-11) and distance == least
    before = after
  }
}
