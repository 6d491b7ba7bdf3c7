// Runs the real main on a simulated machine, for main.tests and the tests of each command.
import server/scenarios { CommandResult, run_command }
import ./main
import ./sounds { samples_of, sine }
import ./wav_files { format_fields, wav_file }

// The README.md in this folder says what each of the owner's recordings holds.
const recordings = embed "../test/recordings/"

// The machine has the owner's recordings, tones.wav, silence.wav and notes.txt.
pub fn with_tool(scene: fn()) {
  scenarios.run(main.main, autostart: false, files: [("notes.txt", "hello")], () => {
    scenarios.write_file("tones.wav", three_tones())
    scenarios.write_file("silence.wav", wav_of(samples_of(200ms, _ => 0.0)))
    for (name, bytes) in recordings { scenarios.write_file(name, bytes) }
    scene()
  })
}

pub fn printed(lines: Str) -> CommandResult { CommandResult { stdout: "{lines}\n" } }

pub fn refused(message: Str) -> CommandResult {
  CommandResult { exit_code: 2, stderr: "overtones: {message}\n" }
}

// Returns the lines that are printed, with one space between their columns.
pub fn rows_of(arguments: Str, input: [u8]) -> List<Text> {
  run_command(arguments, input).stdout.lines().map(line => line.words().list().join(" "))
}

pub fn wav_of(samples: [F32], rate: u32 = 8000) -> List<u8> {
  wav_file(
    format_fields(3, 32, rate: rate),
    samples.flat_map(sample => copy sample.bits().le_bytes()[..]),
  )
}

// A steady A2, a C#5 that's 14 cents flat and fades, and a quarter tone that enters at 0.3 s.
pub fn three_tones() -> List<u8> {
  wav_of(samples_of(600ms, time => {
    late = if time >= 0.3 { 0.1 * sine(1209.0, time) } else { 0.0 }
    0.2 * sine(110.0, time) + 0.5 * (-3.0 * time).exp() * sine(550.0, time) + late
  }))
}

// This is played back at twice the speed. So it lasts for 0.5 s, and has a steady 3,000 Hz and a
// quieter tone that rises from 800 Hz by 400 Hz a second.
pub fn fast_glide() -> List<u8> {
  samples = samples_of(1s, time => sine(1500.0, time) + 0.5 * sine(400.0 + 50.0 * time, time))
  wav_of(samples, rate: 16_000)
}

// A4 for 300 ms and then, after a pause of 200 ms, a short tone 77 cents higher and 20 dB quieter.
pub fn two_notes() -> List<u8> {
  wav_of(samples_of(700ms, time => {
    if time < 0.3 { sine(440.0, time) } else if time < 0.5 { 0.0 } else { 0.1 * sine(460.0, time) }
  }))
}
