// Runs `chords`, which prints a chord for each moment.
import server/scenarios { run_command }
import ./commands { fast_glide, printed, refused, rows_of, wav_of, with_tool }
import ./sounds { samples_of, sine }

const stereo: [u8] = embed "../test/recordings/stereo.wav"

// At 0.1 s the powers are 0.069 and 0.02, and at 0.5 s they're 0.0062, 0.02 and 0.005.
test "chords follows the sound as it changes" with scenarios {
  with_tool(() => {
    expect run_command("chords tones.wav --at 0.1s --at 502ms --ensemble whistle=C6:C7,cello")
      == printed("""
        At 0.100 s, the chord captures 77.5% of the sound
        instrument  note  cents      Hz    dB  share  partial
        whistle     rest
        cello       C#5     -14  550.01  -8.6  77.5%        1

        At 0.500 s, the chord captures 80.0% of the sound
        instrument  note  cents       Hz     dB  share  partial
        whistle     D+6       0  1208.99  -20.0  16.0%        3
        cello       A2        0   110.01  -14.0  64.0%        2
        """)
    expect run_command("chords silence.wav --at 0s --ensemble flute") == printed("""
      At 0.000 s, the chord captures 0.0% of the sound
      instrument  note  cents  Hz  dB  share  partial
      flute       rest
      """)
  })
}

test "a gliding partial has the note of each moment, at any sample rate" with scenarios {
  with_tool(() => {
    expect rows_of("chords - --at 0.4s --at 0.1s --ensemble oboe", fast_glide()) == [
      "At 0.400 s, the chord captures 20.0% of the sound",
      "instrument note cents Hz dB share partial",
      "oboe A#+5 +1 960.00 -6.0 20.0% 2",
      "",
      "At 0.100 s, the chord captures 20.0% of the sound",
      "instrument note cents Hz dB share partial",
      "oboe G#5 +19 840.00 -6.0 20.0% 2",
    ]

    path = rows_of("follow - 2", fast_glide())
    expect path[11] == "0.100 840.00 G#5 +19 -6.0" and path[41] == "0.400 960.00 A#+5 +1 -6.0"
    expect run_command("chords - --at 0.6s --ensemble oboe", input: fast_glide())
      == refused("--at 600ms is past the recording's end, at 500ms")
  })
}

test "chords hears both channels of a stereo sound on standard input" with scenarios {
  command = "chords - --at 0.75s --at 0.2s --ensemble saw=Bb4:F#+6,viola,tuba"
  with_tool(() => {
    expect run_command("{command} --window 125ms --floor 40", input: stereo) == printed("""
      At 0.750 s, the chord captures 100.0% of the sound
      instrument  note  cents      Hz     dB  share  partial
      saw         E+5      +4  680.00  -19.1  17.1%        2
      viola       A4        0  440.00  -12.6  76.7%        1
      tuba        A2        0  110.02  -23.6   6.1%        3

      At 0.200 s, the chord captures 100.0% of the sound
      instrument  note  cents      Hz     dB  share  partial
      saw         rest
      viola       A4        0  440.01  -12.6  92.5%        1
      tuba        A2        0  109.97  -23.5   7.4%        3
      """)
  })
}

// A frame holds less than half a cycle of the rumble, which looks like a tone near 60 Hz.
test "a rumble that's too low to measure gives no note" with scenarios {
  with_tool(() => {
    rumbling = wav_of(samples_of(1s, time => 0.3 * sine(20.0, time) + 0.05 * sine(440.0, time)))
    expect rows_of("chords - --at 0.5s --window 20ms --ensemble bassoon", rumbling)[2]
      .starts_with("bassoon A4 0 440.0")
  })
}

test "chords prints nothing if a moment or an instrument is wrong" with scenarios {
  with_tool(() => {
    expect run_command("chords tones.wav --at 0s --at 1s --ensemble flute")
      == refused("--at 1s is past the recording's end, at 600ms")
    expect run_command("chords chime.wav --at 1s --at 1501ms --ensemble flute")
      == refused("--at 1.501s is past the recording's end, at 1.5s")
    expect run_command("chords tones.wav --ensemble flute")
      == refused("--at is needed (see --help)")
    expect run_command("chords tones.wav --at 0s --ensemble flute,saw=C5:C4")
      == refused("--ensemble: 'saw=C5:C4' has its lowest note above its highest")
  })
}
