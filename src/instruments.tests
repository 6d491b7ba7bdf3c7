test "standard and custom instruments keep their order, and may repeat" {
  violin = Instrument { name: "violin", lowest: 110, highest: 200 }
  expect parse_ensemble("violin, saw=C4:C+5,violin")
    == [violin, Instrument { name: "saw", lowest: 120, highest: 145 }, violin]
}

test "a standard instrument may be given another range, even of one note" {
  expect parse_ensemble("flute=A4:A4") == [Instrument { name: "flute", lowest: 138, highest: 138 }]
}

test "every standard instrument spans at least an octave and a half" {
  instrument = parse_instrument(each(Standard.all).name)
  expect instrument.highest - instrument.lowest >= 36
}

test "the entry that's wrong is named" {
  expect parse_ensemble("flute,kazoo") fails BadInstrument { entry: "kazoo", problem: :unknown }
  expect parse_ensemble(each("", "flute,", "=C4:C5")) fails BadInstrument { problem: :no_name, .. }
  expect parse_ensemble(each("a=", "a=C4", "a=C4:H5", "a=C:C5")) fails BadInstrument {
    problem: :bad_range,
    ..,
  }

  expect parse_ensemble("a=C+4:C4") fails BadInstrument { problem: :upside_down, .. }
}

test "any text is read or refused, and never panics" (text: Text, range: Text) {
  _ = parse_ensemble("{text}=C4:{range}") catch _ { return }
}
