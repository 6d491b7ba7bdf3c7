test "well-known frequencies get their names" {
  expect [27.5, 261.63, 440.0, 452.9, 466.16, 479.8, 508.4, 4186.0, 5.0].map(
    hz => name(nearest(hz))
  ) == ["A0", "C4", "A4", "A+4", "A#4", "A#+4", "B+4", "C8", "D#+-2"]
}

type Hz = Int where 1 <= it <= 96_000

test "the nearest pitch is within an eighth of a tone, by the cents that are reported" (whole: Hz) {
  hz = F64(whole)
  pitch_hz = 440.0 * 2.0.pow(F64(nearest(hz) - 138) / 24.0)
  expect cents_off(hz).abs() <= 25.0
  expect (pitch_hz * 2.0.pow(cents_off(hz) / 1200.0)).is_near(hz, 1e-6)
}

test "a pitch reaches 50 cents each way" {
  side = each(-1.0, 1.0)
  expect is_within_50_cents(440.0 * 2.0.pow(side * 49.99 / 1200.0), 138)
  expect not is_within_50_cents(440.0 * 2.0.pow(side * 50.01 / 1200.0), 138)
}

test "every name from C0 to B+9 reads back" {
  for pitch in 24..264 { expect parse(name(pitch)) == pitch }
}

test "flats are read, even across the edge of an octave" {
  expect parse("C4") == 120
  expect parse("Bb3") == parse("A#3") and parse("Bb+3") == parse("A#+3")
  expect parse("Cb4") == parse("B3") and parse("B#3") == parse("C4")
}

test "every pitch that a range can hold is spelled so that it reads back" {
  for pitch in 22..266 {
    Spelling { letter, octave, raised_by } = spell(pitch)
    spelled = "{letter}{["b", "b+", "", "+", "#", "#+"][raised_by + 2]}{octave}"
    expect parse(spelled) == pitch
    if 24 <= pitch < 264 { expect spelled == name(pitch) }
  }

  expect parse("Cb0") == 22 and parse("B#+9") == 265
}

test "a text that isn't a note's name is refused" {
  expect parse(each("", "C", "4", "H4", "c4", "C##4", "C10", "C-1", "C♯4", "é4", "C4 ")) is none
}
