test "standard and custom instruments keep their order, and may repeat" {
  violin = Instrument { name: "violin", lowest: 110, highest: 200 }
  expect parse_ensemble("violin, saw=C4:C+5,violin")
    == [violin, Instrument { name: "saw", lowest: 120, highest: 145 }, violin]
}

test "a standard instrument may be given another range, even of one note" {
  expect parse_ensemble("flute=A4:A4") == [Instrument { name: "flute", lowest: 138, highest: 138 }]
}

test "every standard instrument spans at least an octave and a half" {
  instrument = parse_instrument(each(Standard.all).name)
  expect instrument.highest - instrument.lowest >= 36
}

// These are the ranges as a player reads them, with the semitones by which each sounds higher.
table written_range(standard: Standard) -> (Str, Str, Int) {
  :piccolo       => ("D4", "C7", 12)
  :flute         => ("C4", "C7", 0)
  :alto_flute    => ("C4", "C7", -5)
  :oboe          => ("Bb3", "G6", 0)
  :english_horn  => ("B3", "E6", -7)
  :clarinet      => ("E3", "A6", -2)
  :bass_clarinet => ("Eb3", "G6", -14)
  :alto_sax      => ("Bb3", "F6", -9)
  :tenor_sax     => ("Bb3", "F6", -14)
  :bassoon       => ("Bb1", "Eb5", 0)
  :contrabassoon => ("Bb1", "Bb4", -12)
  :horn          => ("F#2", "C6", -7)
  :trumpet       => ("F#3", "C6", -2)
  :trombone      => ("E2", "D5", 0)
  :tuba          => ("D1", "F4", 0)
  :soprano       => ("C4", "A5", 0)
  :alto          => ("F3", "D5", 0)
  :tenor         => ("C4", "A5", -12)
  :bass          => ("E2", "E4", 0)
  :violin        => ("G3", "E7", 0)
  :viola         => ("C3", "E6", 0)
  :cello         => ("C2", "A5", 0)
  :double_bass   => ("E2", "G5", -12)
}

test "every standard instrument sounds its written range, transposed" {
  standard = each(Standard.all)
  (lowest, highest, semitones) = written_range(standard)
  instrument = parse_instrument(standard.name)
  expect pitch.parse(lowest) == instrument.lowest - 2 * semitones
  expect pitch.parse(highest) == instrument.highest - 2 * semitones
}

test "the entry that's wrong is named" {
  expect parse_ensemble("flute,kazoo") fails BadInstrument { entry: "kazoo", problem: :unknown }
  expect parse_ensemble(each("", "flute,", "=C4:C5")) fails BadInstrument { problem: :no_name, .. }
  expect parse_ensemble(each("a=", "a=C4", "a=C4:H5", "a=C:C5")) fails BadInstrument {
    problem: :bad_range,
    ..,
  }

  expect parse_ensemble("a=C+4:C4") fails BadInstrument { problem: :upside_down, .. }
}

test "any text is read or refused, and never panics" (text: Text, range: Text) {
  _ = parse_ensemble("{text}=C4:{range}") catch _ { return }
}
