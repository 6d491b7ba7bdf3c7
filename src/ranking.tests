import ./partial { Point }
import ./spectrum { Peak }

test "partials of equal energy are ranked by birth" {
  frames: List<Frame> = [1.0, 2.0, 1.0, 2.0].map(energy => {
    Frame { peaks: [Peak { hz: 440.0, power: 1.0, energy }], power: 1.0, energy }
  })

  var partials = List.filled_by(4, frame => Partial { points: [Point { frame, peak: 0 }] })
  rank(edit partials, frames)
  expect partials.map(partial => partial.first().frame) == [1, 3, 0, 2]
}
