import ./chords
import ./dynamics { Dynamic }

// Returns the text of each element with this name.
fn texts(xml: Str, name: Str) -> List<Text> {
  xml.split_text("<{name}>").list()[1..].map(after => Text(after.cut('<').0))
}

fn heading(ensemble: Str, step: Duration = 500ms) -> Text {
  players = instruments.parse_ensemble(ensemble)
  cells: List<Written?> = List.filled(players.size, none)
  score([Row { start: 0s, chord: chords.Chord { frame: 0, parts: [] }, cells }], players, step)
}

test "the clef is bass only if the middle of the range is below middle C" {
  xml = heading("cello,viola,tenor,even=C3:C5,under=C3:B+4")
  expect texts(xml, "sign").join("") == "FGFGF" and texts(xml, "line").join("") == "42424"
}

test "the parts are named in order, and a name can't break the file" {
  expect texts(heading("violin,violin,<a&b>=C4:C5,flûte\u{1}=C4:C5"), "part-name")
    == ["violin", "violin", "&lt;a&amp;b&gt;", "flûte\u{fffd}"]
}

test "a quarter note lasts for one step" {
  (step, shown, played) = each(
    (500ms, "120", "120"),
    (700ms, "85.714", "85.71428571428571"),
    (20us, "3000000", "3000000"),
    (10m, "0.1", "0.1"),
  )

  xml = heading("flute,cello", step)
  expect texts(xml, "per-minute") == [shown] and xml.contains("<sound tempo=\"{played}\"/>")
}

fn new_notes(names: Str) -> Text {
  cells: List<Written?> = names.words().map(name => {
    pitch.parse(name).map(at => Written { pitch: at, dynamic: Dynamic.f, is_held: false })
  })

  measures(cells, [])
}

test "quarter tones both sound and show, even at the ends of the widest range" {
  xml = new_notes("C+4 C#4 C#+4 B+3 Cb0 Cb+0 B#9 B#+9")
  expect texts(xml, "step").join("") == "CCCBCCBB" and texts(xml, "octave").join("") == "44430099"
  expect texts(xml, "alter").join(" ") == "0.5 1 1.5 0.5 -1 -0.5 1 1.5"
  expect texts(xml, "accidental").join(" ")
    == "quarter-sharp sharp three-quarters-sharp quarter-sharp flat quarter-flat sharp "
      + "three-quarters-sharp"
}

test "a natural cancels an accidental on its own line or space in that bar" {
  expect texts(new_notes("C+4 rest C4 C4"), "accidental") == ["quarter-sharp", "natural"]
  expect texts(new_notes("C#4 C5 D4 C#4 C4"), "accidental") == ["sharp", "sharp"]
}

test "a tied quarter tone is written in full on both sides of a bar line" {
  note = Written { pitch: 139, dynamic: :mf, is_held: true }
  cells: List<Written?> = [none, Written { ..note, is_held: false }, note, note, note]
  a4_raised = "<note><pitch><step>A</step><alter>0.5</alter><octave>4</octave></pitch>"
  sign = "<accidental>quarter-sharp</accidental>"
  expect measures(cells, []).lines().map(line => line.trim()) == [
    `<measure number="1">`,
    "<note><rest/><duration>1</duration><type>quarter</type></note>",
    `<direction placement="below"><direction-type><dynamics><mf/></dynamics></direction-type>`
      + "</direction>",
    a4_raised
      + `<duration>3</duration><tie type="start"/><type>half</type><dot/>`
      + sign
      + `<notations><tied type="start"/></notations></note>`,
    "</measure>",
    `<measure number="2">`,
    a4_raised
      + `<duration>1</duration><tie type="stop"/><type>quarter</type>`
      + sign
      + `<notations><tied type="stop"/></notations></note>`,
    "<note><rest/><duration>3</duration><type>half</type><dot/></note>",
    "<barline><bar-style>light-heavy</bar-style></barline>",
    "</measure>",
  ]
}
