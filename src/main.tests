// These tests run the real main on a simulated machine.
import server/scenarios { CommandResult, run_command }
import ./sounds { samples_of, sine }
import ./wav_files { format_fields, wav_file }

fn wav_of(samples: [F32]) -> List<u8> {
  wav_file(format_fields(3, 32), samples.flat_map(sample => copy sample.bits().le_bytes()[..]))
}

// A steady A2, a C#5 that's 14 cents flat and fades, and a quarter tone that enters at 0.3 s.
fn three_tones() -> List<u8> {
  wav_of(samples_of(600ms, time => {
    late = if time >= 0.3 { 0.1 * sine(1209.0, time) } else { 0.0 }
    0.2 * sine(110.0, time) + 0.5 * (-3.0 * time).exp() * sine(550.0, time) + late
  }))
}

fn with_tool(scene: fn()) {
  scenarios.run(main, autostart: false, files: [("notes.txt", "hello")], () => {
    scenarios.write_file("tones.wav", three_tones())
    scenarios.write_file("silence.wav", wav_of(samples_of(200ms, _ => 0.0)))
    scene()
  })
}

fn printed(lines: Str) -> CommandResult { CommandResult { stdout: "{lines}\n" } }

fn refused(message: Str) -> CommandResult {
  CommandResult { exit_code: 2, stderr: "overtones: {message}\n" }
}

// By integration, the three tones have 60.0%, 35.5% and 4.4% of the energy.
test "partials lists the strongest first" with scenarios {
  with_tool(() => {
    expect run_command("partials tones.wav") == printed("""
      rank       Hz  note  cents  from s   to s  peak dB  energy
         1   550.00  C#5     -14   0.000  0.600     -6.7   59.9%
         2   109.92  A2       -1   0.000  0.600    -14.0   35.7%
         3  1208.98  D+6       0   0.270  0.600    -20.0    4.5%
      3 of 3 partials, with 100.0% of the sound's energy
      """)
    expect run_command("partials - --top 1", input: three_tones()).stdout.lines()[2..]
      == ["1 of 3 partials, with 59.9% of the sound's energy"]
    expect run_command("partials silence.wav") == printed("No partials were found.")
  })
}

// The tone starts at -6 dB and loses 26 dB a second. The first and last frames are half empty.
test "follow shows one partial as it fades" with scenarios {
  with_tool(() => {
    expect run_command("follow tones.wav 1 --window 200ms --hop 150ms") == printed("""
      time s      Hz  note  cents     dB
       0.000  549.97  C#5     -14   -9.5
       0.150  549.99  C#5     -14   -9.9
       0.300  549.99  C#5     -14  -13.8
       0.450  549.99  C#5     -14  -17.7
       0.600  550.13  C#5     -13  -24.2
      """)
    expect run_command("follow tones.wav 4")
      == refused("there's no partial 4: this sound has 3 partials")
  })
}

test "instruments lists the standard ranges" with scenarios {
  with_tool(() => {
    expect run_command("instruments").stdout.lines().has("cello          C2:A5")
  })
}

test "a file that can't be analyzed is refused" with scenarios {
  with_tool(() => {
    expect run_command("partials none.wav") == refused("none.wav: no such file or folder")
    expect run_command("partials notes.txt") == refused("notes.txt: this isn't a WAV file")
    expect run_command("partials silence.wav --window 1s")
      == refused("the recording is shorter than one frame, so try a shorter --window")
  })
}

test "settings out of range are refused" with scenarios {
  with_tool(() => {
    expect run_command("partials tones.wav --top 0")
      == refused("--top: has to be at least 1 (see --help)")
    expect run_command("partials tones.wav --gap -1s")
      == refused("--gap has to be a length of time, such as 250ms, 30s or 1h30m (see --help)")
    expect run_command("partials tones.wav --glide -1")
      == refused("--glide: can't be negative (see --help)")
    expect run_command("partials tones.wav --floor 81")
      == refused("--floor: has to be above 0 and at most 80 (see --help)")
  })
}
