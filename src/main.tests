// These tests run the real main on a simulated machine.
import server/scenarios { CommandResult, run_command }
import ./sounds { noise, samples_of, sine }
import ./wav_files { format_fields, wav_file }

fn wav_of(samples: [F32], rate: u32 = 8000) -> List<u8> {
  wav_file(
    format_fields(3, 32, rate: rate),
    samples.flat_map(sample => copy sample.bits().le_bytes()[..]),
  )
}

// A steady A2, a C#5 that's 14 cents flat and fades, and a quarter tone that enters at 0.3 s.
fn three_tones() -> List<u8> {
  wav_of(samples_of(600ms, time => {
    late = if time >= 0.3 { 0.1 * sine(1209.0, time) } else { 0.0 }
    0.2 * sine(110.0, time) + 0.5 * (-3.0 * time).exp() * sine(550.0, time) + late
  }))
}

fn with_tool(scene: fn()) {
  scenarios.run(main, autostart: false, files: [("notes.txt", "hello")], () => {
    scenarios.write_file("tones.wav", three_tones())
    scenarios.write_file("silence.wav", wav_of(samples_of(200ms, _ => 0.0)))
    scene()
  })
}

fn printed(lines: Str) -> CommandResult { CommandResult { stdout: "{lines}\n" } }

fn refused(message: Str) -> CommandResult {
  CommandResult { exit_code: 2, stderr: "overtones: {message}\n" }
}

// By integration, the three tones have 60.0%, 35.5% and 4.4% of the energy. A little of it is in
// the clicks where the recording cuts them off.
test "partials lists the strongest first" with scenarios {
  with_tool(() => {
    expect run_command("partials tones.wav") == printed("""
      rank       Hz  note  cents  from s   to s  peak dB  energy
         1   550.01  C#5     -14   0.000  0.600     -7.3   59.6%
         2   110.01  A2        0   0.000  0.600    -14.0   35.4%
         3  1208.99  D+6       0   0.270  0.600    -20.0    4.4%
      3 of 3 partials, with 99.5% of the sound's energy
      """)
    expect run_command("partials - --top 1", input: three_tones()).stdout.lines()[2..]
      == ["1 of 3 partials, with 59.6% of the sound's energy"]
    expect run_command("partials silence.wav") == printed("No partials were found.")
  })
}

// The tone starts at -6 dB and loses 26 dB a second. The first and last frames are moved
// inward by 0.1 s.
test "follow shows one partial as it fades" with scenarios {
  with_tool(() => {
    expect run_command("follow tones.wav 1 --window 200ms --hop 150ms") == printed("""
      time s      Hz  note  cents     dB
       0.000  549.99  C#5     -14   -8.6
       0.150  549.99  C#5     -14   -9.9
       0.300  549.99  C#5     -14  -13.8
       0.450  549.99  C#5     -14  -17.7
       0.600  549.99  C#5     -14  -19.0
      """)
    expect run_command("follow tones.wav 4")
      == refused("there's no partial 4: this sound has 3 partials")
  })
}

// At 0.1 s the powers are 0.069 and 0.02, and at 0.5 s they're 0.0062, 0.02 and 0.005.
test "chords follows the sound as it changes" with scenarios {
  with_tool(() => {
    expect run_command("chords tones.wav --at 0.1s --at 502ms --ensemble whistle=C6:C7,cello")
      == printed("""
        At 0.100 s, the chord captures 77.5% of the sound
        instrument  note  cents      Hz    dB  share  partial
        whistle     rest
        cello       C#5     -14  550.01  -8.6  77.5%        1

        At 0.500 s, the chord captures 80.0% of the sound
        instrument  note  cents       Hz     dB  share  partial
        whistle     D+6       0  1208.99  -20.0  16.0%        3
        cello       A2        0   110.01  -14.0  64.0%        2
        """)
    expect run_command("chords silence.wav --at 0s --ensemble flute") == printed("""
      At 0.000 s, the chord captures 0.0% of the sound
      instrument  note  cents  Hz  dB  share  partial
      flute       rest
      """)
  })
}

// This is played back at twice the speed. So it lasts for 0.5 s, and has a steady 3,000 Hz and a
// quieter tone that rises from 800 Hz by 400 Hz a second.
fn fast_glide() -> List<u8> {
  samples = samples_of(1s, time => sine(1500.0, time) + 0.5 * sine(400.0 + 50.0 * time, time))
  wav_of(samples, rate: 16_000)
}

fn rows_of(arguments: Str, input: [u8]) -> List<Text> {
  run_command(arguments, input).stdout.lines().map(line => line.words().list().join(" "))
}

test "a gliding partial has the note of each moment, at any sample rate" with scenarios {
  with_tool(() => {
    expect rows_of("chords - --at 0.4s --at 0.1s --ensemble oboe", fast_glide()) == [
      "At 0.400 s, the chord captures 20.0% of the sound",
      "instrument note cents Hz dB share partial",
      "oboe A#+5 +1 960.00 -6.0 20.0% 2",
      "",
      "At 0.100 s, the chord captures 20.0% of the sound",
      "instrument note cents Hz dB share partial",
      "oboe G#5 +19 840.00 -6.0 20.0% 2",
    ]

    path = rows_of("follow - 2", fast_glide())
    expect path[11] == "0.100 840.00 G#5 +19 -6.0" and path[41] == "0.400 960.00 A#+5 +1 -6.0"
    expect run_command("chords - --at 0.6s --ensemble oboe", input: fast_glide())
      == refused("--at 600ms is past the recording's end, at 500ms")
  })
}

// The quiet tone has a fifth of the power. The clicks at the recording's ends are in no partial.
test "what's under the floor still counts as part of the sound" with scenarios {
  with_tool(() => {
    expect rows_of("partials - --floor 6", fast_glide()).last()
      == "1 of 1 partial, with 79.7% of the sound's energy"
    expect rows_of("chords - --floor 6 --at 0.2s --ensemble piccolo,oboe", fast_glide()).first()
      == "At 0.200 s, the chord captures 80.0% of the sound"
  })
}

test "a partial that resumes is listed from its birth to its last peak" with scenarios {
  with_tool(() => {
    row = rows_of("partials - --gap 300ms --glide 100", two_notes())[1]
    expect row.contains(" 0.000 0.700 0.0 ")
  })
}

test "a level just under full scale is 0.0 dB, with no minus" with scenarios {
  with_tool(() => {
    tone = wav_of(samples_of(100ms, time => 0.999 * sine(1000.0, time)))
    expect rows_of("follow - 1", tone)[1] == "0.000 1000.00 B5 +21 0.0"
  })
}

test "twenty partials are listed by default" with scenarios {
  with_tool(() => {
    rows = rows_of("partials - --min-length 0s", wav_of(noise(100ms, 1).channels[0]))
    expect rows.size == 22 and rows[21].starts_with("20 of ")
  })
}

test "chords prints nothing if a moment or an instrument is wrong" with scenarios {
  with_tool(() => {
    expect run_command("chords tones.wav --at 0s --at 1s --ensemble flute")
      == refused("--at 1s is past the recording's end, at 600ms")
    expect run_command("chords tones.wav --ensemble flute")
      == refused("--at is needed (see --help)")
    expect run_command("chords tones.wav --at 0s --ensemble flute,saw=C5:C4")
      == refused("--ensemble: 'saw=C5:C4' has its lowest note above its highest")
  })
}

// A4 for 300 ms and then, after a pause of 200 ms, a short tone 77 cents higher and 20 dB quieter.
fn two_notes() -> List<u8> {
  wav_of(samples_of(700ms, time => {
    if time < 0.3 { sine(440.0, time) } else if time < 0.5 { 0.0 } else { 0.1 * sine(460.0, time) }
  }))
}

fn last_line(arguments: Str) -> Text {
  run_command(arguments, input: two_notes()).stdout.lines().last() else ""
}

// Each case has settings, and the rank of the partial that the second tone is then in, or "rest".
test "every command heeds the gap, the glide, the floor and the minimum length" with scenarios {
  (settings, rank) = each(
    ("", "2"),
    ("--gap 300ms", "2"),
    ("--glide 100", "2"),
    ("--gap 300ms --glide 100", "1"),
    ("--floor 15", "rest"),
    ("--min-length 300ms", "rest"),
  )

  with_tool(() => {
    count = if rank == "2" { "2 of 2 partials" } else { "1 of 1 partial" }
    expect last_line("partials - {settings}").starts_with(count)
    expect last_line("follow - 1 {settings}").starts_with(" 0.700") == (rank == "1")
    expect last_line("chords - --at 0.6s --ensemble flute {settings}").ends_with(" {rank}")
  })
}

test "instruments lists the standard ranges" with scenarios {
  with_tool(() => {
    expect run_command("instruments").stdout.lines().has("cello          C2:A5")
    expect rows_of("instruments", "")
      == instruments.Standard.all.map(standard => "{standard.name} {standard.range}")
  })
}

test "a file that can't be analyzed is refused" with scenarios {
  with_tool(() => {
    expect run_command("partials none.wav") == refused("none.wav: no such file or folder")
    expect run_command("partials notes.txt") == refused("notes.txt: this isn't a WAV file")
    expect run_command("partials silence.wav --window 1s")
      == refused("the recording is shorter than one frame, so try a shorter --window")
  })
}

test "settings out of range are refused" with scenarios {
  with_tool(() => {
    expect run_command("partials tones.wav --top 0")
      == refused("--top: has to be at least 1 (see --help)")
    expect run_command("partials tones.wav --gap -1s")
      == refused("--gap has to be a length of time, such as 250ms, 30s or 1h30m (see --help)")
    expect run_command("partials tones.wav --glide -1")
      == refused("--glide: can't be negative (see --help)")
    expect run_command("partials tones.wav --floor 81")
      == refused("--floor: has to be above 0 and at most 80 (see --help)")
  })
}

// A frame holds less than half a cycle of the rumble, which looks like a tone near 60 Hz.
test "a rumble that's too low to measure gives no note" with scenarios {
  with_tool(() => {
    rumbling = wav_of(samples_of(1s, time => 0.3 * sine(20.0, time) + 0.05 * sine(440.0, time)))
    expect rows_of("chords - --at 0.5s --window 20ms --ensemble bassoon", rumbling)[2]
      .starts_with("bassoon A4 0 440.0")
  })
}

// These are the owner's examples of passages: short sounds of 8 bits, at 2,400 Hz.
const recordings = embed "../test/recordings/"

fn with_recordings(scene: fn()) {
  with_tool(() => {
    for (name, bytes) in recordings { scenarios.write_file(name, bytes) }
    scene()
  })
}

test "passage leaves a ringing partial with its player when another enters" with scenarios {
  with_recordings(() => {
    expect run_command("passage entry.wav --ensemble flute,clarinet,tuba=D1:F3 --floor 40")
      == printed("""
        time s  flute   clarinet  tuba  captures
         0.000  rest    C5 ff     rest    100.0%
         0.500  E+4 f   ~C5 ff    rest    100.0%
         1.000  ~E+4 f  ~C5 ff    rest    100.0%
        """)
  })
}

test "a held note gives way later than it would with --hold 0" with scenarios {
  with_recordings(() => {
    expect run_command("passage takeover.wav --ensemble violin --floor 40") == printed("""
      time s  violin  captures
       0.000  A4 f       82.8%
       0.500  ~A4 f      32.2%
       1.000  E5 ff      91.5%
      """)
    expect run_command("passage takeover.wav --ensemble violin --floor 40 --hold 0") == printed("""
      time s  violin  captures
       0.000  A4 f       82.8%
       0.500  E5 f       67.8%
       1.000  ~E5 ff     91.5%
      """)
  })
}

test "a partial that glides out of its player's range rests before another takes it"
    with scenarios {
  with_recordings(() => {
    expect run_command("passage glide.wav --ensemble glass=G#4:A+4,viola --step 250ms --floor 40")
      == printed("""
        time s  glass   viola    captures
         0.000  A4 ff   rest       100.0%
         0.250  ~A4 ff  rest       100.0%
         0.500  A+4 ff  rest       100.0%
         0.750  rest    rest         0.0%
         1.000  rest    A#4 ff     100.0%
         1.250  rest    ~A#4 ff    100.0%
        """)
  })
}

test "a fading note goes through every dynamic, and is new after a pause" with scenarios {
  with_recordings(() => {
    expect run_command(
      "passage fade.wav --ensemble cello --from 200ms --to 2900ms --step 300ms --floor 46"
    )
      == printed("""
        time s  cello    captures
         0.200  G3 ff      100.0%
         0.500  ~G3 ff     100.0%
         0.800  ~G3 f       99.9%
         1.100  G3 mf       99.6%
         1.400  ~G3 mp      98.7%
         1.700  ~G3 p       97.0%
         2.000  ~G3 pp      91.9%
         2.300  ~G3 pp      64.4%
         2.600  ~G3 ppp     47.1%
        """)
  })
}

test "a partial that takes over a pitch is a new note" with scenarios {
  with_recordings(() => {
    expect run_command("passage one_pitch.wav --ensemble flute,violin --window 200ms --floor 30")
      == printed("""
        time s  flute  violin  captures
         0.000  B5 f   rest       99.9%
         0.500  ~B5 f  rest       33.2%
         1.000  B5 ff  rest       90.0%
        """)
  })
}

test "passage refuses times and holds that it can't use" with scenarios {
  (options, message) = each(
    ("--to 1600ms", "--to 1.6s is past the recording's end, at 1.5s"),
    ("--step 19ms", "--step 19ms is under two hops, so lengthen it or shorten --hop"),
    ("--hop 50ms --step 99ms", "--step 99ms is under two hops, so lengthen it or shorten --hop"),
    ("--hold -1", "--hold: can't be negative (see --help)"),
    ("--from 1.1s", "there's no whole step of 500ms from 1.1s to 1.5s"),
    ("--from 1s --to 0.5s", "there's no whole step of 500ms from 1s to 500ms"),
  )

  with_recordings(() => {
    expect run_command("passage entry.wav --ensemble flute {options}") == refused(message)
  })
}

test "--musicxml prints a score in place of the table" with scenarios {
  with_recordings(() => {
    xml = run_command("passage takeover.wav --ensemble violin --step 250ms --musicxml").stdout
    expect xml.starts_with("<?xml ") and xml.ends_with("</score-partwise>\n")
    expect xml.contains(`<sound tempo="240"/>`) and xml.count("<measure ") == 2
  })
}

test "a note may last one step, by default or with --min-steps 1" with scenarios {
  command = "passage trade.wav --ensemble violin --step 250ms --floor 30"
  option = each("", "--min-steps 1")
  with_recordings(() => {
    expect run_command("{command} {option}") == printed("""
      time s  violin  captures
       0.000  A4 ff      91.6%
       0.250  E5 ff      89.6%
       0.500  A4 ff      91.8%
       0.750  E5 ff      89.6%
       1.000  ~E5 ff     89.5%
       1.250  A4 ff      91.6%
       1.500  ~A4 ff     91.7%
       1.750  ~A4 ff     91.7%
       2.000  E5 ff      89.6%
       2.250  A4 ff      91.6%
       2.500  ~A4 ff     91.7%
       2.750  E5 ff      89.5%
      """)
  })
}

test "each new note lasts for --min-steps, and may give way after that" with scenarios {
  command = "passage trade.wav --ensemble violin --step 250ms --floor 30"
  with_recordings(() => {
    expect run_command("{command} --min-steps 2") == printed("""
      time s  violin  captures
       0.000  A4 ff      91.6%
       0.250  ~A4 f      10.4%
       0.500  ~A4 ff     91.8%
       0.750  E5 ff      89.6%
       1.000  ~E5 ff     89.5%
       1.250  A4 ff      91.6%
       1.500  ~A4 ff     91.7%
       1.750  ~A4 ff     91.7%
       2.000  E5 ff      89.6%
       2.250  ~E5 f       8.4%
       2.500  A4 ff      91.7%
       2.750  ~A4 f      10.5%
      """)
    expect run_command("{command} --min-steps 3 --hold 0") == printed("""
      time s  violin  captures
       0.000  A4 ff      91.6%
       0.250  ~A4 f      10.4%
       0.500  ~A4 ff     91.8%
       0.750  E5 ff      89.6%
       1.000  ~E5 ff     89.5%
       1.250  ~E5 f       8.3%
       1.500  A4 ff      91.7%
       1.750  ~A4 ff     91.7%
       2.000  ~A4 f      10.4%
       2.250  ~A4 ff     91.6%
       2.500  ~A4 ff     91.7%
       2.750  E5 ff      89.5%
      """)
  })
}

test "each player's note has its own count of steps" with scenarios {
  command = "passage duet.wav --ensemble flute,clarinet --step 250ms --floor 30"
  with_recordings(() => {
    expect run_command("{command} --min-steps 3") == printed("""
      time s  flute   clarinet  captures
       0.000  rest    C5 f         99.8%
       0.250  rest    ~C5 f        58.4%
       0.500  G5 ff   ~C5 f        62.5%
       0.750  ~G5 ff  E+4 ff       92.7%
       1.000  ~G5 ff  ~E+4 ff      92.7%
       1.250  ~G5 ff  ~E+4 ff      92.6%
      """)
  })
}

test "a young note wins its pitch against a louder partial" with scenarios {
  command = "passage one_pitch.wav --ensemble flute,violin --window 200ms --floor 30"
  with_recordings(() => {
    expect run_command("{command} --min-steps 3") == printed("""
      time s  flute   violin  captures
       0.000  B5 ff   rest       99.9%
       0.500  ~B5 ff  rest       33.2%
       1.000  ~B5 ff  rest       10.0%
      """)
  })
}

test "--min-steps may be more than the passage has steps" with scenarios {
  command = "passage takeover.wav --ensemble violin --floor 40"
  with_recordings(() => {
    expect run_command("{command} --min-steps 100") == printed("""
      time s  violin  captures
       0.000  A4 ff      82.8%
       0.500  ~A4 ff     32.2%
       1.000  ~A4 ff      8.4%
      """)
  })
}

test "--min-steps has to be a whole number, and at least 1" with scenarios {
  (count, message) = each(
    ("0", "--min-steps: has to be at least 1"),
    ("-1", "--min-steps: has to be at least 1"),
    ("1.5", "--min-steps has to be an integer"),
    ("2s", "--min-steps has to be an integer"),
  )

  with_recordings(() => {
    expect run_command("passage entry.wav --ensemble flute --min-steps {count}")
      == refused("{message} (see --help)")
  })
}

test "the help for passage gives --min-steps" with scenarios {
  with_tool(() => {
    expect run_command("passage --help").stdout.contains("--min-steps N")
  })
}

test "a beating hum is ranked first, and its note is held" with scenarios {
  with_recordings(() => {
    expect run_command("passage beat.wav --ensemble cello --from 500ms --min-steps 5 --floor 40")
      == printed("""
        time s  cello   captures
         0.500  C3 ff      78.4%
         1.000  ~C3 ff     78.5%
         1.500  ~C3 ff     38.9%
         2.000  ~C3 ff     39.2%
         2.500  ~C3 ff     78.4%
        """)
    expect run_command("passage beat.wav --ensemble flute,cello --floor 40") == printed("""
      time s  flute   cello   captures
       0.000  C5 ff   C3 ff     100.0%
       0.500  ~C5 ff  ~C3 ff    100.0%
       1.000  ~C5 ff  ~C3 ff    100.0%
       1.500  ~C5 f   ~C3 ff     99.9%
       2.000  ~C5 f   ~C3 ff     99.9%
       2.500  ~C5 f   ~C3 ff    100.0%
      """)
    expect run_command("chords beat.wav --ensemble cello --at 2.7s --floor 40") == printed("""
      At 2.700 s, the chord captures 80.4% of the sound
      instrument  note  cents      Hz     dB  share  partial
      cello       C3      +13  131.81  -17.2  80.4%        1
      """)
  })
}

test "a note is held through a louder tone's entry" with scenarios {
  with_recordings(() => {
    expect run_command("passage joined.wav --ensemble cello --min-steps 6 --floor 40")
      == printed("""
        time s  cello   captures
         0.000  A3 ff      99.2%
         0.500  ~A3 ff     99.2%
         1.000  ~A3 ff      0.8%
         1.500  ~A3 ff      0.8%
         2.000  ~A3 ff      0.8%
         2.500  ~A3 ff      0.8%
        """)
    expect run_command("passage joined.wav --ensemble cello,viola --floor 40") == printed("""
      time s  cello   viola    captures
       0.000  A3 mp   rest        99.2%
       0.500  ~A3 mp  rest        99.2%
       1.000  ~A3 mp  C#4 ff     100.0%
       1.500  ~A3 mp  ~C#4 ff    100.0%
       2.000  ~A3 mp  ~C#4 ff    100.0%
       2.500  ~A3 mp  ~C#4 ff    100.0%
      """)
  })
}

test "a pause beyond the gap ends a note, and so does a leap" with scenarios {
  with_recordings(() => {
    expect run_command("passage pause.wav --ensemble cello --min-steps 6 --floor 40") == printed("""
      time s  cello   captures
       0.000  C3 ff     100.0%
       0.500  ~C3 ff    100.0%
       1.000  ~C3 ff    100.0%
       1.500  C3 ff     100.0%
       2.000  ~C3 ff    100.0%
       2.500  ~C3 ff    100.0%
      """)
    expect run_command("passage turn.wav --ensemble oboe,viola --floor 40") == printed("""
      time s  oboe   viola  captures
       0.000  rest   A4 ff    100.0%
       0.500  C5 ff  rest     100.0%
       1.000  rest   A4 ff    100.0%
      """)
  })
}

test "a full file whose data size is given as 0 is cut short" with scenarios {
  var file = three_tones()
  for at in 40..44 { file[at] = 0 }
  with_tool(() => {
    scenarios.write_file("zero.wav", file)
    expect run_command("partials zero.wav") == refused("zero.wav: the file is cut short")
  })
}
