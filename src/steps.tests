import ./analysis { analyze }
import ./settings { Settings }
import ./sounds { sound }
import ./wav { Recording }

// Its frames are 10 ms apart.
fn silence() -> FrameTimes { analyze(sound(1200ms, _ => 0.0), Settings {}).times }

fn starts(timing: Timing) -> List<Duration> { cut(silence(), timing).map(step => step.start) }

test "only the whole steps that end in time are taken" {
  expect starts(Timing {}) == [0s, 500ms]
  expect starts(Timing { step: 400ms }) == [0s, 400ms, 800ms]
  expect starts(Timing { from: 200ms }) == [200ms, 700ms]
  expect starts(Timing { from: 201ms }) == [201ms]
  expect starts(Timing { to: 1s }) == [0s, 500ms]
  expect starts(Timing { to: 999_999us }) == [0s]
}

test "a step has the frame at its start, but not the one at its end" {
  expect cut(silence(), Timing { from: 100ms, step: 1s })
    == [Step { start: 100ms, frame: 60, first_frame: 10, end_frame: 110 }]
  expect cut(silence(), Timing { from: 100_001us, step: 1s })
    == [Step { start: 100_001us, frame: 60, first_frame: 11, end_frame: 111 }]
}

test "an end past the recording's, a step under two hops and an empty passage are refused" {
  times = silence()
  expect cut(times, Timing { to: 1200ms, step: 20ms }).size == 60
  expect cut(times, Timing { to: each(1_200_125us, 100_000_000h) }) fails :past_end(_)
  expect cut(times, Timing { step: each(0s, 19_999us) }) fails :short_step
  expect cut(times, Timing { from: each(701ms, 1200ms, 100_000_000h) }) fails :no_whole_step(_)
  expect cut(times, Timing { from: 1s, to: 100ms }) fails :no_whole_step(_)
  expect cut(times, Timing { step: each(1201ms, 100_000_000h) }) fails :no_whole_step(_)
}

type Micros = Int where 0 <= it <= 2000
type HopMicros = Int where 25 <= it < 500

// At these rates the edges of steps fall between samples, and a hop may be a single sample.
test "a step is heard where a chord at its middle is, and that frame lies in it" (
  from: Micros,
  extra: Micros,
  hop: HopMicros,
) {
  rate = each(44_100, 96_000)
  recording = Recording { rate, channels: [List.filled(rate / 200, F32(0.0))] }
  times = analyze(recording, Settings { window: 500us, hop: 1us * hop / 2 + 12us }).times
  length = 1us * (hop + 24 + extra)
  for step in cut(times, Timing { from: 1us * from, step: length }) {
    if length.micros() % 2 == 0 { expect step.frame == times.frame_at(step.start + length / 2) }

    expect step.first_frame <= step.frame < step.end_frame
    (start, end) = (step.start.float_seconds(), (step.start + length).float_seconds())
    for frame in 0..times.frame_count {
      expect (step.first_frame <= frame < step.end_frame)
        == (start <= times.seconds_at(frame) < end)
    }
  }
}

// Half of this step is 10.5 us. A sample is 10.4 us, so rounding that down would leave the step.
test "the shortest steps are heard in their own frames" {
  recording = Recording { rate: 96_000, channels: [List.filled(960, F32(0.0))] }
  times = analyze(recording, Settings { window: 500us, hop: 11us }).times
  for step in cut(times, Timing { step: 21us }) {
    expect step.first_frame <= step.frame < step.end_frame
  }
}
