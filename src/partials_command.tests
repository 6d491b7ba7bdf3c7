// Runs `partials`, which lists the partials.
import server/scenarios { run_command }
import ./commands { printed, rows_of, three_tones, two_notes, wav_of, with_tool }
import ./sounds { noise }

// By integration, the three tones have 60.0%, 35.5% and 4.4% of the energy. A little of it is in
// the clicks where the recording cuts them off.
test "partials lists the strongest first" with scenarios {
  with_tool(() => {
    expect run_command("partials tones.wav") == printed("""
      rank       Hz  note  cents  from s   to s  peak dB  energy
         1   550.01  C#5     -14   0.000  0.600     -7.3   59.6%
         2   110.01  A2        0   0.000  0.600    -14.0   35.4%
         3  1208.99  D+6       0   0.270  0.600    -20.0    4.4%
      3 of 3 partials, with 99.5% of the sound's energy
      """)
    expect run_command("partials - --top 1", input: three_tones()).stdout.lines()[2..]
      == ["1 of 3 partials, with 59.6% of the sound's energy"]
    expect run_command("partials silence.wav") == printed("No partials were found.")
  })
}

test "--top cuts the listing short, and the last line counts what is shown" with scenarios {
  with_tool(() => {
    expect run_command("partials chime.wav --top 3 --floor 40") == printed("""
      rank      Hz  note  cents  from s   to s  peak dB  energy
         1  320.22  D#+4      0   0.000  1.500    -19.0   41.4%
         2  258.98  C4      -18   0.000  1.500    -23.2   19.8%
         3  523.98  C5       +2   0.000  1.500    -19.0   19.2%
      3 of 5 partials, with 80.3% of the sound's energy
      """)
  })
}

test "twenty partials are listed by default" with scenarios {
  with_tool(() => {
    rows = rows_of("partials - --min-length 0s", wav_of(noise(100ms, 1).channels[0]))
    expect rows.size == 22 and rows[21].starts_with("20 of ")
  })
}

test "a pause parts two tolls of one tone, unless --gap bridges it" with scenarios {
  with_tool(() => {
    expect run_command("partials tolls.wav --floor 30") == printed("""
      rank      Hz  note  cents  from s   to s  peak dB  energy
         1  331.04  E4       +7   0.770  1.500    -10.1   71.0%
         2  330.02  E4       +2   0.000  0.520    -12.6   28.7%
      2 of 2 partials, with 99.8% of the sound's energy
      """)
    expect run_command("partials tolls.wav --floor 30 --gap 300ms") == printed("""
      rank      Hz  note  cents  from s   to s  peak dB  energy
         1  330.74  E4       +6   0.000  1.500    -10.1   99.8%
      1 of 1 partial, with 99.8% of the sound's energy
      """)
  })
}

test "a partial that resumes is listed from its birth to its last peak" with scenarios {
  with_tool(() => {
    row = rows_of("partials - --gap 300ms --glide 100", two_notes())[1]
    expect row.contains(" 0.000 0.700 0.0 ")
  })
}
