import ./corrections { Tolerance }
import ./leeway { leeways_for }
import ./segment { Piece, Segment }
import ./stays { stays_of }
import ./trace { Region, Sample }

// A whole trace as one segment, with no turn size and no screen.
pub fn segment_of(samples: [Sample], error_limit: u16, regions: [Region] = []) -> Segment {
  stays = stays_of(samples)
  piece = Piece.of(stays, 0, stays.size - 1)
  Segment(piece, stays, samples, leeways_for(samples, 0), Tolerance { error_limit, regions })
}
