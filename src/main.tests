// Tests what the commands share: their input and their settings. It also has `instruments`. Each
// other command's tests are in a file such as chords_command.tests.
import server/scenarios { run_command }
import ./commands { fast_glide, refused, rows_of, three_tones, two_notes, with_tool }

fn last_line(arguments: Str) -> Text {
  run_command(arguments, input: two_notes()).stdout.lines().last() else ""
}

test "a file that can't be analyzed is refused" with scenarios {
  with_tool(() => {
    expect run_command("partials none.wav") == refused("none.wav: no such file or folder")
    expect run_command("partials notes.txt") == refused("notes.txt: this isn't a WAV file")
    expect run_command("partials silence.wav --window 1s")
      == refused("the recording is shorter than one frame, so try a shorter --window")
  })
}

test "a full file whose data size is given as 0 is cut short" with scenarios {
  var file = three_tones()
  for at in 40..44 { file[at] = 0 }
  with_tool(() => {
    scenarios.write_file("zero.wav", file)
    expect run_command("partials zero.wav") == refused("zero.wav: the file is cut short")
  })
}

test "settings out of range are refused" with scenarios {
  with_tool(() => {
    expect run_command("partials tones.wav --top 0")
      == refused("--top: has to be at least 1 (see --help)")
    expect run_command("partials tones.wav --gap -1s")
      == refused("--gap has to be a length of time, such as 250ms, 30s or 1h30m (see --help)")
    expect run_command("partials tones.wav --glide -1")
      == refused("--glide: can't be negative (see --help)")
    expect run_command("partials tones.wav --floor 81")
      == refused("--floor: has to be above 0 and at most 80 (see --help)")
  })
}

// Each case has settings, and the rank of the partial that the second tone is then in, or "rest".
test "every command heeds the gap, the glide, the floor and the minimum length" with scenarios {
  (settings, rank) = each(
    ("", "2"),
    ("--gap 300ms", "2"),
    ("--glide 100", "2"),
    ("--gap 300ms --glide 100", "1"),
    ("--floor 15", "rest"),
    ("--min-length 300ms", "rest"),
  )

  with_tool(() => {
    count = if rank == "2" { "2 of 2 partials" } else { "1 of 1 partial" }
    expect last_line("partials - {settings}").starts_with(count)
    expect last_line("follow - 1 {settings}").starts_with(" 0.700") == (rank == "1")
    expect last_line("chords - --at 0.6s --ensemble flute {settings}").ends_with(" {rank}")
  })
}

// The quiet tone has a fifth of the power. The clicks at the recording's ends are in no partial.
test "what's under the floor still counts as part of the sound" with scenarios {
  with_tool(() => {
    expect rows_of("partials - --floor 6", fast_glide()).last()
      == "1 of 1 partial, with 79.7% of the sound's energy"
    expect rows_of("chords - --floor 6 --at 0.2s --ensemble piccolo,oboe", fast_glide()).first()
      == "At 0.200 s, the chord captures 80.0% of the sound"
  })
}

test "instruments lists the standard ranges" with scenarios {
  with_tool(() => {
    expect run_command("instruments").stdout.lines().has("cello          C2:A5")
    expect rows_of("instruments", "")
      == instruments.Standard.all.map(standard => "{standard.name} {standard.range}")
  })
}
