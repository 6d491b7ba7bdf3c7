// Runs `partials`, which lists the partials.
import server/scenarios { run_command }
import ./commands { printed, rows_of, three_tones, two_notes, wav_of, with_tool }
import ./sounds { noise }

// By integration, the three tones have 60.0%, 35.5% and 4.4% of the energy. A little of it is in
// the clicks where the recording cuts them off.
test "partials lists the strongest first" with scenarios {
  with_tool(() => {
    expect run_command("partials tones.wav") == printed("""
      rank       Hz  note  cents  from s   to s  peak dB  energy
         1   550.01  C#5     -14   0.000  0.600     -7.3   59.6%
         2   110.01  A2        0   0.000  0.600    -14.0   35.4%
         3  1208.99  D+6       0   0.270  0.600    -20.0    4.4%
      3 of 3 partials, with 99.5% of the sound's energy
      """)
    expect run_command("partials - --top 1", input: three_tones()).stdout.lines()[2..]
      == ["1 of 3 partials, with 59.6% of the sound's energy"]
    expect run_command("partials silence.wav") == printed("No partials were found.")
  })
}

test "twenty partials are listed by default" with scenarios {
  with_tool(() => {
    rows = rows_of("partials - --min-length 0s", wav_of(noise(100ms, 1).channels[0]))
    expect rows.size == 22 and rows[21].starts_with("20 of ")
  })
}

test "a partial that resumes is listed from its birth to its last peak" with scenarios {
  with_tool(() => {
    row = rows_of("partials - --gap 300ms --glide 100", two_notes())[1]
    expect row.contains(" 0.000 0.700 0.0 ")
  })
}
