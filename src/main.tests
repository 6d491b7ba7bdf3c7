// These tests run the real main on a simulated machine.
import server/scenarios { CommandResult, run_command }
import ./sounds { samples_of, sine }
import ./wav_files { format_fields, wav_file }

fn wav_of(samples: [F32]) -> List<u8> {
  wav_file(format_fields(3, 32), samples.flat_map(sample => copy sample.bits().le_bytes()[..]))
}

// A steady A2, a C#5 that's 14 cents flat and fades, and a quarter tone that enters at 0.3 s.
fn three_tones() -> List<u8> {
  wav_of(samples_of(600ms, time => {
    late = if time >= 0.3 { 0.1 * sine(1209.0, time) } else { 0.0 }
    0.2 * sine(110.0, time) + 0.5 * (-3.0 * time).exp() * sine(550.0, time) + late
  }))
}

fn with_tool(scene: fn()) {
  scenarios.run(main, autostart: false, files: [("notes.txt", "hello")], () => {
    scenarios.write_file("tones.wav", three_tones())
    scenarios.write_file("silence.wav", wav_of(samples_of(200ms, _ => 0.0)))
    scene()
  })
}

fn printed(lines: Str) -> CommandResult { CommandResult { stdout: "{lines}\n" } }

fn refused(message: Str) -> CommandResult {
  CommandResult { exit_code: 2, stderr: "overtones: {message}\n" }
}

// By integration, the three tones have 60.0%, 35.5% and 4.4% of the energy.
test "partials lists the strongest first" with scenarios {
  with_tool(() => {
    expect run_command("partials tones.wav") == printed("""
      rank       Hz  note  cents  from s   to s  peak dB  energy
         1   550.01  C#5     -14   0.000  0.600     -7.3   59.4%
         2   110.01  A2        0   0.000  0.600    -14.0   36.1%
         3  1208.99  D+6       0   0.270  0.600    -20.0    4.5%
      3 of 3 partials, with 100.0% of the sound's energy
      """)
    expect run_command("partials - --top 1", input: three_tones()).stdout.lines()[2..]
      == ["1 of 3 partials, with 59.4% of the sound's energy"]
    expect run_command("partials silence.wav") == printed("No partials were found.")
  })
}

// The tone starts at -6 dB and loses 26 dB a second. The first and last frames are moved
// inward by 0.1 s.
test "follow shows one partial as it fades" with scenarios {
  with_tool(() => {
    expect run_command("follow tones.wav 1 --window 200ms --hop 150ms") == printed("""
      time s      Hz  note  cents     dB
       0.000  549.99  C#5     -14   -8.6
       0.150  549.99  C#5     -14   -9.9
       0.300  549.99  C#5     -14  -13.8
       0.450  549.99  C#5     -14  -17.7
       0.600  549.99  C#5     -14  -19.0
      """)
    expect run_command("follow tones.wav 4")
      == refused("there's no partial 4: this sound has 3 partials")
  })
}

// At 0.1 s the powers are 0.069 and 0.02, and at 0.5 s they're 0.0062, 0.02 and 0.005.
test "chords follows the sound as it changes" with scenarios {
  with_tool(() => {
    expect run_command("chords tones.wav --at 0.1s --at 502ms --ensemble whistle=C6:C7,cello")
      == printed("""
        At 0.100 s, the chord captures 77.5% of the sound
        instrument  note  cents      Hz    dB  share  partial
        whistle     rest
        cello       C#5     -14  550.01  -8.6  77.5%        1

        At 0.500 s, the chord captures 80.0% of the sound
        instrument  note  cents       Hz     dB  share  partial
        whistle     D+6       0  1208.99  -20.0  16.0%        3
        cello       A2        0   110.01  -14.0  64.0%        2
        """)
    expect run_command("chords silence.wav --at 0s --ensemble flute") == printed("""
      At 0.000 s, the chord captures 0.0% of the sound
      instrument  note  cents  Hz  dB  share  partial
      flute       rest
      """)
  })
}

test "chords prints nothing if a moment or an instrument is wrong" with scenarios {
  with_tool(() => {
    expect run_command("chords tones.wav --at 0s --at 1s --ensemble flute")
      == refused("--at 1s is past the recording's end, at 600ms")
    expect run_command("chords tones.wav --ensemble flute")
      == refused("--at is needed (see --help)")
    expect run_command("chords tones.wav --at 0s --ensemble flute,saw=C5:C4")
      == refused("--ensemble: 'saw=C5:C4' has its lowest note above its highest")
  })
}

// A4 for 300 ms and then, after a pause of 200 ms, a short tone 77 cents higher and 20 dB quieter.
fn two_notes() -> List<u8> {
  wav_of(samples_of(700ms, time => {
    if time < 0.3 { sine(440.0, time) } else if time < 0.5 { 0.0 } else { 0.1 * sine(460.0, time) }
  }))
}

fn last_line(arguments: Str) -> Text {
  run_command(arguments, input: two_notes()).stdout.lines().last() else ""
}

// Each case has settings, and the rank of the partial that the second tone is then in, or "rest".
test "every command heeds the gap, the glide, the floor and the minimum length" with scenarios {
  (settings, rank) = each(
    ("", "2"),
    ("--gap 300ms", "2"),
    ("--glide 100", "2"),
    ("--gap 300ms --glide 100", "1"),
    ("--floor 15", "rest"),
    ("--min-length 300ms", "rest"),
  )

  with_tool(() => {
    count = if rank == "2" { "2 of 2 partials" } else { "1 of 1 partial" }
    expect last_line("partials - {settings}").starts_with(count)
    expect last_line("follow - 1 {settings}").starts_with(" 0.700") == (rank == "1")
    expect last_line("chords - --at 0.6s --ensemble flute {settings}").ends_with(" {rank}")
  })
}

test "instruments lists the standard ranges" with scenarios {
  with_tool(() => {
    expect run_command("instruments").stdout.lines().has("cello          C2:A5")
  })
}

test "a file that can't be analyzed is refused" with scenarios {
  with_tool(() => {
    expect run_command("partials none.wav") == refused("none.wav: no such file or folder")
    expect run_command("partials notes.txt") == refused("notes.txt: this isn't a WAV file")
    expect run_command("partials silence.wav --window 1s")
      == refused("the recording is shorter than one frame, so try a shorter --window")
  })
}

test "settings out of range are refused" with scenarios {
  with_tool(() => {
    expect run_command("partials tones.wav --top 0")
      == refused("--top: has to be at least 1 (see --help)")
    expect run_command("partials tones.wav --gap -1s")
      == refused("--gap has to be a length of time, such as 250ms, 30s or 1h30m (see --help)")
    expect run_command("partials tones.wav --glide -1")
      == refused("--glide: can't be negative (see --help)")
    expect run_command("partials tones.wav --floor 81")
      == refused("--floor: has to be above 0 and at most 80 (see --help)")
  })
}
