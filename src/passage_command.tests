// Runs `passage`, which scores a stretch of a recording step by step.
import server/scenarios { CommandResult, run_command }
import ./commands { printed, refused, with_tool }

const chime_score: Str = embed "../test/expected/chime.musicxml"

// Which notes are held, and by whom.

test "passage leaves a ringing partial with its player when another enters" with scenarios {
  with_tool(() => {
    expect run_command("passage entry.wav --ensemble flute,clarinet,tuba=D1:F3 --floor 40")
      == printed("""
        time s  flute   clarinet  tuba  captures
         0.000  rest    C5 ff     rest    100.0%
         0.500  E+4 f   ~C5 ff    rest    100.0%
         1.000  ~E+4 f  ~C5 ff    rest    100.0%
        """)
  })
}

test "a note is held through a louder tone's entry" with scenarios {
  with_tool(() => {
    expect run_command("passage joined.wav --ensemble cello --min-steps 6 --floor 40")
      == printed("""
        time s  cello   captures
         0.000  A3 ff      99.2%
         0.500  ~A3 ff     99.2%
         1.000  ~A3 ff      0.8%
         1.500  ~A3 ff      0.8%
         2.000  ~A3 ff      0.8%
         2.500  ~A3 ff      0.8%
        """)
    expect run_command("passage joined.wav --ensemble cello,viola --floor 40") == printed("""
      time s  cello   viola    captures
       0.000  A3 mp   rest        99.2%
       0.500  ~A3 mp  rest        99.2%
       1.000  ~A3 mp  C#4 ff     100.0%
       1.500  ~A3 mp  ~C#4 ff    100.0%
       2.000  ~A3 mp  ~C#4 ff    100.0%
       2.500  ~A3 mp  ~C#4 ff    100.0%
      """)
  })
}

test "a beating hum is ranked first, and its note is held" with scenarios {
  with_tool(() => {
    expect run_command("passage beat.wav --ensemble cello --from 500ms --min-steps 5 --floor 40")
      == printed("""
        time s  cello   captures
         0.500  C3 ff      78.4%
         1.000  ~C3 ff     78.5%
         1.500  ~C3 ff     38.9%
         2.000  ~C3 ff     39.2%
         2.500  ~C3 ff     78.4%
        """)
    expect run_command("passage beat.wav --ensemble flute,cello --floor 40") == printed("""
      time s  flute   cello   captures
       0.000  C5 ff   C3 ff     100.0%
       0.500  ~C5 ff  ~C3 ff    100.0%
       1.000  ~C5 ff  ~C3 ff    100.0%
       1.500  ~C5 f   ~C3 ff     99.9%
       2.000  ~C5 f   ~C3 ff     99.9%
       2.500  ~C5 f   ~C3 ff    100.0%
      """)
    expect run_command("chords beat.wav --ensemble cello --at 2.7s --floor 40") == printed("""
      At 2.700 s, the chord captures 80.4% of the sound
      instrument  note  cents      Hz     dB  share  partial
      cello       C3      +13  131.81  -17.2  80.4%        1
      """)
  })
}

test "a held note gives way later than it would with --hold 0" with scenarios {
  with_tool(() => {
    expect run_command("passage takeover.wav --ensemble violin --floor 40") == printed("""
      time s  violin  captures
       0.000  A4 f       82.8%
       0.500  ~A4 f      32.2%
       1.000  E5 ff      91.5%
      """)
    expect run_command("passage takeover.wav --ensemble violin --floor 40 --hold 0") == printed("""
      time s  violin  captures
       0.000  A4 f       82.8%
       0.500  E5 f       67.8%
       1.000  ~E5 ff     91.5%
      """)
  })
}

test "a partial that glides out of its player's range rests before another takes it"
    with scenarios {
  with_tool(() => {
    expect run_command("passage glide.wav --ensemble glass=G#4:A+4,viola --step 250ms --floor 40")
      == printed("""
        time s  glass   viola    captures
         0.000  A4 ff   rest       100.0%
         0.250  ~A4 ff  rest       100.0%
         0.500  A+4 ff  rest       100.0%
         0.750  rest    rest         0.0%
         1.000  rest    A#4 ff     100.0%
         1.250  rest    ~A#4 ff    100.0%
        """)
  })
}

test "a partial that takes over a pitch is a new note" with scenarios {
  with_tool(() => {
    expect run_command("passage one_pitch.wav --ensemble flute,violin --window 200ms --floor 30")
      == printed("""
        time s  flute  violin  captures
         0.000  B5 f   rest       99.9%
         0.500  ~B5 f  rest       33.2%
         1.000  B5 ff  rest       90.0%
        """)
  })
}

test "a pause beyond the gap ends a note, and so does a leap" with scenarios {
  with_tool(() => {
    expect run_command("passage pause.wav --ensemble cello --min-steps 6 --floor 40") == printed("""
      time s  cello   captures
       0.000  C3 ff     100.0%
       0.500  ~C3 ff    100.0%
       1.000  ~C3 ff    100.0%
       1.500  C3 ff     100.0%
       2.000  ~C3 ff    100.0%
       2.500  ~C3 ff    100.0%
      """)
    expect run_command("passage turn.wav --ensemble oboe,viola --floor 40") == printed("""
      time s  oboe   viola  captures
       0.000  rest   A4 ff    100.0%
       0.500  C5 ff  rest     100.0%
       1.000  rest   A4 ff    100.0%
      """)
  })
}

// How long a new note lasts.

test "a note may last one step, by default or with --min-steps 1" with scenarios {
  command = "passage trade.wav --ensemble violin --step 250ms --floor 30"
  option = each("", "--min-steps 1")
  with_tool(() => {
    expect run_command("{command} {option}") == printed("""
      time s  violin  captures
       0.000  A4 ff      91.6%
       0.250  E5 ff      89.6%
       0.500  A4 ff      91.8%
       0.750  E5 ff      89.6%
       1.000  ~E5 ff     89.5%
       1.250  A4 ff      91.6%
       1.500  ~A4 ff     91.7%
       1.750  ~A4 ff     91.7%
       2.000  E5 ff      89.6%
       2.250  A4 ff      91.6%
       2.500  ~A4 ff     91.7%
       2.750  E5 ff      89.5%
      """)
  })
}

test "each new note lasts for --min-steps, and may give way after that" with scenarios {
  command = "passage trade.wav --ensemble violin --step 250ms --floor 30"
  with_tool(() => {
    expect run_command("{command} --min-steps 2") == printed("""
      time s  violin  captures
       0.000  A4 ff      91.6%
       0.250  ~A4 f      10.4%
       0.500  ~A4 ff     91.8%
       0.750  E5 ff      89.6%
       1.000  ~E5 ff     89.5%
       1.250  A4 ff      91.6%
       1.500  ~A4 ff     91.7%
       1.750  ~A4 ff     91.7%
       2.000  E5 ff      89.6%
       2.250  ~E5 f       8.4%
       2.500  A4 ff      91.7%
       2.750  ~A4 f      10.5%
      """)
    expect run_command("{command} --min-steps 3 --hold 0") == printed("""
      time s  violin  captures
       0.000  A4 ff      91.6%
       0.250  ~A4 f      10.4%
       0.500  ~A4 ff     91.8%
       0.750  E5 ff      89.6%
       1.000  ~E5 ff     89.5%
       1.250  ~E5 f       8.3%
       1.500  A4 ff      91.7%
       1.750  ~A4 ff     91.7%
       2.000  ~A4 f      10.4%
       2.250  ~A4 ff     91.6%
       2.500  ~A4 ff     91.7%
       2.750  E5 ff      89.5%
      """)
  })
}

test "each player's note has its own count of steps" with scenarios {
  command = "passage duet.wav --ensemble flute,clarinet --step 250ms --floor 30"
  with_tool(() => {
    expect run_command("{command} --min-steps 3") == printed("""
      time s  flute   clarinet  captures
       0.000  rest    C5 f         99.8%
       0.250  rest    ~C5 f        58.4%
       0.500  G5 ff   ~C5 f        62.5%
       0.750  ~G5 ff  E+4 ff       92.7%
       1.000  ~G5 ff  ~E+4 ff      92.7%
       1.250  ~G5 ff  ~E+4 ff      92.6%
      """)
  })
}

test "a young note wins its pitch against a louder partial" with scenarios {
  command = "passage one_pitch.wav --ensemble flute,violin --window 200ms --floor 30"
  with_tool(() => {
    expect run_command("{command} --min-steps 3") == printed("""
      time s  flute   violin  captures
       0.000  B5 ff   rest       99.9%
       0.500  ~B5 ff  rest       33.2%
       1.000  ~B5 ff  rest       10.0%
      """)
  })
}

test "--min-steps may be more than the passage has steps" with scenarios {
  command = "passage takeover.wav --ensemble violin --floor 40"
  with_tool(() => {
    expect run_command("{command} --min-steps 100") == printed("""
      time s  violin  captures
       0.000  A4 ff      82.8%
       0.500  ~A4 ff     32.2%
       1.000  ~A4 ff      8.4%
      """)
  })
}

// Dynamics and the score.

test "a fading note goes through every dynamic, and is new after a pause" with scenarios {
  with_tool(() => {
    expect run_command(
      "passage fade.wav --ensemble cello --from 200ms --to 2900ms --step 300ms --floor 46"
    )
      == printed("""
        time s  cello    captures
         0.200  G3 ff      100.0%
         0.500  ~G3 ff     100.0%
         0.800  ~G3 f       99.9%
         1.100  G3 mf       99.6%
         1.400  ~G3 mp      98.7%
         1.700  ~G3 p       97.0%
         2.000  ~G3 pp      91.9%
         2.300  ~G3 pp      64.4%
         2.600  ~G3 ppp     47.1%
        """)
  })
}

test "--musicxml prints a score in place of the table" with scenarios {
  with_tool(() => {
    xml = run_command("passage takeover.wav --ensemble violin --step 250ms --musicxml").stdout
    expect xml.starts_with("<?xml ") and xml.ends_with("</score-partwise>\n")
    expect xml.contains(`<sound tempo="240"/>`) and xml.count("<measure ") == 2
  })
}

test "a chime's score has each player's notes, ties and dynamics" with scenarios {
  with_tool(() => {
    expect run_command(
      "passage chime.wav --ensemble flute,cello --step 250ms --floor 40 --musicxml"
    ) == CommandResult { stdout: chime_score }
  })
}

// The options.

test "passage refuses times and holds that it can't use" with scenarios {
  (options, message) = each(
    ("--to 1600ms", "--to 1.6s is past the recording's end, at 1.5s"),
    ("--step 19ms", "--step 19ms is under two hops, so lengthen it or shorten --hop"),
    ("--hop 50ms --step 99ms", "--step 99ms is under two hops, so lengthen it or shorten --hop"),
    ("--hold -1", "--hold: can't be negative (see --help)"),
    ("--from 1.1s", "there's no whole step of 500ms from 1.1s to 1.5s"),
    ("--from 1s --to 0.5s", "there's no whole step of 500ms from 1s to 500ms"),
  )

  with_tool(() => {
    expect run_command("passage entry.wav --ensemble flute {options}") == refused(message)
  })
}

test "--min-steps has to be a whole number, and at least 1" with scenarios {
  (count, message) = each(
    ("0", "--min-steps: has to be at least 1"),
    ("-1", "--min-steps: has to be at least 1"),
    ("1.5", "--min-steps has to be an integer"),
    ("2s", "--min-steps has to be an integer"),
  )

  with_tool(() => {
    expect run_command("passage entry.wav --ensemble flute --min-steps {count}")
      == refused("{message} (see --help)")
  })
}

test "the help for passage gives --min-steps" with scenarios {
  with_tool(() => {
    expect run_command("passage --help").stdout.contains("--min-steps N")
  })
}
