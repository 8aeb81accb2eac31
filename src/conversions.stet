// The server's conversions. Each is kept for the whole run, finished or not, so none is done twice.

import ./catalog { Film }
import ./jobs { Job, Share, Stage, transfer }
import ./scenario { Length, Millis }

// One segment of one title in one format.
pub data Piece { film: Size, encoding: Size, segment: Size }

pub data Conversion { started_ms: Millis, finished_ms: Int? = none, job: Job }

pub type Conversions { pub readonly by_piece: Map<Piece, Conversion> }
  // No conversion is ever dropped or started again.
  claim every method {
    every piece, before in old @by_piece {
      @by_piece.get(piece) is some(after)
        and after.started_ms == before.started_ms
        and after.job.amount_done() >= before.job.amount_done()
    }
  }

pub fn Conversions.new() -> Conversions { Conversions { by_piece: Map() } }

pub spec fn Conversions.is_on_disk(self, piece: Piece, film: Film) -> Bool {
  piece.encoding < film.encodings.size
    and (film.encodings[piece.encoding].source is none
      or (@by_piece.get(piece) is some(conversion) and conversion.job.is_done()))
}

// Says that all of an earlier one's conversions are still here, just as they were.
pub spec fn Conversions.keeps(self, earlier: Conversions) -> Bool {
  every piece, conversion in earlier.by_piece { @by_piece.get(piece) == conversion }
}

// Returns the stage that the piece's conversion is at, after starting one if there's none yet.
// Returns none if the piece is on the disk.
pub fn Conversions.need(edit self, piece: Piece, film: Film, now: Millis) -> Stage? {
  claim @keeps(old self)
  claim (result is none) == @is_on_disk(piece, film)
  claim if result is not none { result == @by_piece.get(piece)?.job.stage() }

  target = film.encodings[piece.encoding]
  source = try target.source
  if not @by_piece.has(piece) {
    stages: List<Stage> = [
      transfer(:disk, film.encodings[source.encoding].segment_bytes[piece.segment]),
      Stage { resource: :conversion, amount: source.cost * film.segment_ms },
      transfer(:disk, target.segment_bytes[piece.segment]),
    ]

    @by_piece[piece] = Conversion { started_ms: now, job: Job { stages } }
  }

  @by_piece.get(piece)?.job.stage()
}

// Does the same for the first of the `count` segments after a piece that isn't on the disk yet.
pub fn Conversions.need_ahead(
  edit self,
  piece: Piece,
  count: Size,
  film: Film,
  now: Millis,
) -> (Piece, Stage)? {
  claim @keeps(old self)
  claim if result is some((next, stage)) { @by_piece.get(next)?.job.stage() == stage }

  if film.encodings[piece.encoding].source is none { return none }

  for segment in piece.segment + 1..min(piece.segment + 1 + count, film.segment_count) {
    next = Piece { ..piece, segment }
    if @need(next, film, now) is some(stage) { return (next, stage) }
  }

  none
}

pub fn Conversions.advance(edit self, piece: Piece, share: Share, now: Millis, ms: Length) {
  edit conversion = @by_piece.get(piece) else panic("only a conversion that was needed runs")
  conversion.job.advance(share, ms)
  if conversion.job.is_done() { conversion.finished_ms = now + ms }
}
