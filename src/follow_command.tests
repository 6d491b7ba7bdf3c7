// Runs `follow`, which lists one partial's peaks.
import server/scenarios { CommandResult, run_command }
import ./commands { printed, refused, rows_of, wav_of, with_tool }
import ./sounds { samples_of, sine }

const nudged_path: Str = embed "../test/expected/nudged.txt"

// The tone starts at -6 dB and loses 26 dB a second. The first and last frames are moved
// inward by 0.1 s.
test "follow shows one partial as it fades" with scenarios {
  with_tool(() => {
    expect run_command("follow tones.wav 1 --window 200ms --hop 150ms") == printed("""
      time s      Hz  note  cents     dB
       0.000  549.99  C#5     -14   -8.6
       0.150  549.99  C#5     -14   -9.9
       0.300  549.99  C#5     -14  -13.8
       0.450  549.99  C#5     -14  -17.7
       0.600  549.99  C#5     -14  -19.0
      """)
  })
}

// The louder tone pulls the A3 up to 228.83 Hz, from which 214.75 Hz is beyond the glide.
test "follow shows a partial that strays and returns home" with scenarios {
  with_tool(() => {
    expect run_command("follow nudged.wav 2 --floor 40") == CommandResult { stdout: nudged_path }
  })
}

test "a level just under full scale is 0.0 dB, with no minus" with scenarios {
  with_tool(() => {
    tone = wav_of(samples_of(100ms, time => 0.999 * sine(1000.0, time)))
    expect rows_of("follow - 1", tone)[1] == "0.000 1000.00 B5 +21 0.0"
  })
}

test "follow refuses a rank that no partial has" with scenarios {
  with_tool(() => {
    expect run_command("follow tones.wav 4")
      == refused("there's no partial 4: this sound has 3 partials")
    expect run_command("follow tolls.wav 3 --floor 30")
      == refused("there's no partial 3: this sound has 2 partials")
  })
}
