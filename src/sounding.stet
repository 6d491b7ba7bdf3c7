// Finds the notes that sound in a frame.
import ./analysis { Analysis }
import ./partial { PartialId, Point }
import ./pitch { Pitch }

// `point` is the partial's peak in the chord's frame.
// If only one player may have the note, `bound_to` is that player's position in the ensemble.
pub data Note { pitch: Pitch, partial_id: PartialId, point: Point, bound_to: Size? = none }

// Returns the share of its frame's power that's in the note's partial.
pub fn Note.share_of(self, analysis: Analysis) -> F64 {
  analysis.peak_at(@point).power / analysis.frames[@point.frame].power
}

// Says that the note comes from a peak that its partial has in this frame.
pub spec fn has_peak_in(analysis: Analysis, frame: Int, note: Note) -> Bool {
  note.partial_id < analysis.partials.size
    and analysis.partials[note.partial_id].points.has(note.point)
    and note.point.frame == frame
}

// Says that the note is the nearest pitch to a peak that its partial has in this frame.
pub spec fn is_sounding(analysis: Analysis, frame: Int, note: Note) -> Bool {
  has_peak_in(analysis, frame, note)
    and note.pitch == pitch.nearest(analysis.frames[frame].peaks[note.point.peak].hz)
}

// Returns none if the partial has no peak in this frame.
pub fn note_in(analysis: Analysis, partial_id: PartialId, frame: Size) -> Note? {
  points = analysis.partials[partial_id].points
  point = try points.get(points.partition_point(point => point.frame < frame))
  if point.frame != frame { return none }
  Note { pitch: pitch.nearest(analysis.peak_at(point).hz), partial_id, point }
}

// Says that each partial is listed under every frame in which it has a peak.
spec fn is_indexed_by(analysis: Analysis, by_frame: [List<PartialId>]) -> Bool {
  by_frame.size == analysis.frames.size and every id, partial in analysis.partials {
    every point in partial.points { by_frame[point.frame].has(id) }
  }
}

fn index_by_frame(analysis: Analysis) -> List<List<PartialId>> {
  claim is_indexed_by(analysis, result)

  var by_frame = List.filled(analysis.frames.size, List<PartialId>())
  for id, partial in analysis.partials {
    for point in partial.points { by_frame[point.frame].push(id) }
  }

  by_frame
}

// An analysis, with the partials that have a peak in each frame. Searching all the partials for
// each chord would take quadratic time on a long, noisy recording. The index isn't in the Analysis
// itself, since `partials` and `follow` would pay for it and never use it.
pub type IndexedAnalysis { pub readonly analysis: read Analysis, by_frame: List<List<PartialId>> }
  claim is_indexed_by(@analysis, @by_frame)

pub fn IndexedAnalysis.new(analysis: Analysis) -> IndexedAnalysis {
  claim identical(result.analysis, analysis)

  IndexedAnalysis { analysis, by_frame: index_by_frame(analysis) }
}

// Returns a note for each partial that has a peak in this frame, in the order of rank.
pub fn IndexedAnalysis.sounding_notes(self, frame: Size) -> List<Note> {
  claim every note in result {
    is_sounding(@analysis, frame, note) and note.bound_to is none
  }

  claim every partial in @analysis.partials {
    every point in partial.points {
      if point.frame == frame {
        any note in result { note.point == point }
      }
    }
  }

  var notes = List<Note>()
  for at, id in @by_frame[frame] {
    invariant every seen in @by_frame[frame][..at] {
      seen < @analysis.partials.size and every point in @analysis.partials[seen].points {
        if point.frame == frame {
          any note in notes { note.point == point }
        }
      }
    }

    if note_in(@analysis, id, frame) is some(note) { notes.push(note) }
  }

  notes
}
