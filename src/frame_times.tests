import ./analysis { analyze }
import ./settings { Settings }
import ./sounds { sound }

test "every moment up to the very end has a nearest frame" {
  analysis = analyze(sound(106ms, _ => 0.0), Settings {})
  expect [0s, 4ms, 5ms, 104ms, 106ms].map(moment => analysis.times.frame_at(moment))
    == [0, 0, 1, 10, 11]
  expect analysis.frames.size == 12
  expect analysis.times.frame_at(each(107ms, 100_000_000h)) is none
}
