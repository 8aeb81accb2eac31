// The server's conversions. Each is kept for the whole run, finished or not, so none is done twice.

import sorted { SortedSet }

import ./catalog { Film }
import ./jobs { Job, Resource, Share, Stage, converting, parts, transfer }
import ./scenario { Length, Millis }

// One segment of one title in one format.
pub data Piece { film: Size, encoding: Size, segment: Size }
Piece is Ordered

pub data Conversion {
  started_ms: Millis,
  ran_until_ms: Int = 0,
  worked_ms: Size = 0,  // The time spent reading, converting and writing, which leaves out rests.
  finished_ms: Int? = none,
  job: Job,
}

pub type Conversions {
  pub readonly by_piece: Map<Piece, Conversion>,

  // The piece just after each unbroken run of finished ones. It may be past the end of its title.
  // This is only for speed. It lets `first_unfinished` jump over a run, where walking through it at
  // every event would make a night's time go by the square of a title's length.
  run_ends: SortedSet<Piece>,
}
  claim every _, conversion in @by_piece {
    (conversion.finished_ms is not none) == conversion.job.is_done()
  }

  // No conversion is ever dropped or started again.
  claim every method {
    every piece, before in old @by_piece {
      @by_piece.get(piece) is some(after)
        and after.started_ms == before.started_ms
        and after.job.amount_done() >= before.job.amount_done()
    }
  }

  // Only `advance` works on a conversion.
  claim every method except [advance] {
    every piece: Piece { @worked_ms(piece) == (old self).worked_ms(piece) }
  }

pub fn Conversions.new() -> Conversions { Conversions { by_piece: Map(), run_ends: SortedSet() } }

// Returns the stage that the piece's conversion is at, after starting one if there's none yet.
// Returns none if the piece is on the disk.
pub fn Conversions.need(edit self, piece: Piece, film: Film, now: Millis) -> Stage? {
  claim @keeps(old self) and @adds_only_recipes_to(old self, piece.film, film)
  claim every resource: Resource { @used(resource) == (old self).used(resource) }
  claim (result is none) == @is_on_disk(piece, film)
  claim if result is not none { result == @by_piece.get(piece)?.job.stage() }

  target = film.encodings[piece.encoding]
  source = try target.source
  if not target.needs_converting(piece.segment) { return none }
  if @by_piece.get(piece) is some(conversion) { return conversion.job.stage() }

  stages: List<Stage> = [
    transfer(:disk, film.encodings[source.encoding].segment_bytes[piece.segment]),
    converting(source.cost, film.segment_ms),
    transfer(:disk, target.segment_bytes[piece.segment]),
  ]

  @by_piece[piece] = Conversion { started_ms: now, job: Job { stages } }
  @by_piece.get(piece)?.job.stage()
}

// Given a piece that's on the disk, does the same for the first of the next `count` that isn't.
pub fn Conversions.need_ahead(
  edit self,
  piece: Piece,
  count: Size,
  film: Film,
  now: Millis,
) -> (Piece, Stage)? {
  claim @keeps(old self) and @adds_only_recipes_to(old self, piece.film, film)
  claim every resource: Resource { @used(resource) == (old self).used(resource) }
  claim if result is some((next, stage)) { @by_piece.get(next)?.job.stage() == stage }

  source = try film.encodings[piece.encoding].source
  first_to_convert = Piece { ..piece, segment: max(piece.segment + 1, source.ready_segments) }
  next = @first_unfinished(first_to_convert)
  if next.segment > piece.segment + count or next.segment >= film.segment_count { return none }

  stage = @need(next, film, now) else panic("the piece is neither ready nor finished")
  (next, stage)
}

// Returns the first piece, from this one on in its format, that has no finished conversion.
fn Conversions.first_unfinished(self, from: Piece) -> Piece {
  if not @is_finished(from) { return from }
  end = @run_ends.iter().greater_than(from).next() else panic("a finished piece is in a run")
  Piece { ..from, segment: end.segment }
}

fn Conversions.is_finished(self, piece: Piece) -> Bool {
  @by_piece.get(piece)?.finished_ms is not none
}

pub fn Conversions.advance(edit self, piece: Piece, share: Share, now: Millis, ms: Length) {
  proved require @by_piece.get(piece) is some(conversion) and conversion.job.can_use(share)
  claim every resource: Resource {
    @used(resource) <= (old self).used(resource) + share.rate_of(resource) * ms
  }

  claim @worked_ms(piece) == (old self).worked_ms(piece) + ms
  claim every other: Piece {
    other == piece or @by_piece.get(other) == (old @by_piece).get(other)
  }

  claim every films: List<Frozen<Film>> {
    if (old self).follow_recipes(films) { @follow_recipes(films) }
  }

  edit conversion = @by_piece.get(piece) else panic("only a conversion that was needed runs")
  conversion.job.advance(share, ms)
  conversion.ran_until_ms = now + ms
  conversion.worked_ms += ms
  if not conversion.job.is_done() { return }

  conversion.finished_ms = now + ms
  next = Piece { ..piece, segment: piece.segment + 1 }
  _ = @run_ends.remove(piece)
  if not @is_finished(next) { _ = @run_ends.add(next) }
}

// The rest of this file defines the terms that its claims use.

pub spec fn Conversions.used(self, resource: Resource) -> Int {
  @by_piece.entry_list().sum(entry => entry.value.job.used(resource))
}

pub spec fn Conversions.worked_ms(self, piece: Piece) -> Int {
  @by_piece.get(piece)?.worked_ms else 0
}

pub spec fn Conversions.is_on_disk(self, piece: Piece, film: Film) -> Bool {
  piece.encoding < film.encodings.size
    and (not film.encodings[piece.encoding].needs_converting(piece.segment)
      or (@by_piece.get(piece) is some(conversion) and conversion.job.is_done()))
}

pub spec fn Conversions.was_on_disk_before(self, piece: Piece, film: Film, at_ms: Int) -> Bool {
  piece.encoding < film.encodings.size
    and (not film.encodings[piece.encoding].needs_converting(piece.segment)
      or (@by_piece.get(piece)?.finished_ms is some(ms) and ms < at_ms))
}

// Says that each one's job is to read, convert and write the whole of a piece that wasn't ready.
pub spec fn Conversions.follow_recipes(self, films: [Frozen<Film>]) -> Bool {
  every piece, conversion in @by_piece {
    piece.film < films.size and is_recipe(conversion.job, piece, films[piece.film])
  }
}

pub spec fn Conversions.none_finished_after(self, now: Int) -> Bool {
  every _, conversion in @by_piece {
    if conversion.finished_ms is some(ms) { ms <= now }
  }
}

spec fn is_recipe(job: Job, piece: Piece, film: Film) -> Bool {
  opaque
  target = film.encodings.get(piece.encoding) else return false
  source = target.source else return false
  read_bytes =
    film.encodings.get(source.encoding)?.segment_bytes.get(piece.segment) else return false
  written_bytes = target.segment_bytes.get(piece.segment) else return false
  piece.segment >= source.ready_segments
    and job.stages.size == 3
    and job.stages[0].is_transfer(:disk, read_bytes)
    and job.stages[1].resource is :conversion
    and job.stages[1].amount == source.cost * film.segment_ms * parts
    and job.stages[2].is_transfer(:disk, written_bytes)
}

// Says that all that was finished in an earlier one is still finished, at the same time.
pub spec fn Conversions.keeps_finished(self, earlier: Conversions) -> Bool {
  every piece, conversion in earlier.by_piece {
    conversion.finished_ms is none or @by_piece.get(piece) == conversion
  }
}

// Says that all of an earlier one's conversions are still here, just as they were.
pub spec fn Conversions.keeps(self, earlier: Conversions) -> Bool {
  every piece, conversion in earlier.by_piece { @by_piece.get(piece) == conversion }
}

pub spec fn Conversions.adds_only_recipes_to(
  self,
  earlier: Conversions,
  film_id: Size,
  film: Film,
) -> Bool {
  every piece, conversion in @by_piece {
    earlier.by_piece.has(piece)
      or (piece.film == film_id
        and is_recipe(conversion.job, piece, film)
        and conversion.finished_ms is none)
  }
}
