// Adds up the server's work, and the part of it that nobody saw.

import ./conversions { Piece }
import ./downloads { Download }
import ./jobs { Job, Resource, parts, parts_per_byte }
import ./player { Player }

// Converting takes a recipe's cost in `conversion_work` for each millisecond of video.
pub data Work { disk_bytes: Int = 0, conversion_work: Int = 0, upload_bytes: Int = 0 }

// This is in the units of a job's stages.
pub spec fn Work.used(self, resource: Resource) -> Int {
  match resource {
    :disk => parts_per_byte * @disk_bytes
    :conversion => parts * @conversion_work
    :upload => parts_per_byte * @upload_bytes
  }
}

// `total` includes `wasted`.
pub data Tally { total: Work = Work {}, wasted: Work = Work {} }

pub fn Tally.add(edit self, job: Job, was_shown: Bool) {
  claim every resource: Resource {
    @total.used(resource) <= (old @total).used(resource) + job.used(resource)
  }

  @total.add(job)
  if not was_shown { @wasted.add(job) }
}

pub fn Tally.add_downloads(edit self, player: Player) {
  claim every resource: Resource {
    @total.used(resource) <= (old @total).used(resource) + player.used(resource)
  }

  downloads = player.downloads()
  for at, download in downloads {
    invariant every resource: Resource {
      @total.used(resource)
        <= (old @total).used(resource) + downloads[..at].sum(each => each.job.used(resource))
    }

    @add(download.job, download.was_shown)
  }
}

fn Work.add(edit self, job: Job) {
  claim every resource: Resource {
    @used(resource) <= (old self).used(resource) + job.used(resource)
  }

  for at, stage in job.stages {
    invariant every resource: Resource {
      @used(resource)
        <= (old self).used(resource) + job.stages[..at].sum(each => each.used(resource))
    }

    match stage.resource {
      :disk => @disk_bytes += stage.bytes_done()
      :conversion => @conversion_work += stage.conversion_work_done()
      :upload => @upload_bytes += stage.bytes_done()
    }
  }
}

pub spec fn has_shown(player: Player, piece: Piece) -> Bool {
  piece.film == player.film_id and is_among(piece, player.playback.arrived)
}

spec fn is_among(piece: Piece, downloads: [Download]) -> Bool {
  any download in downloads {
    download.was_shown and download.encoding == piece.encoding and download.segment == piece.segment
  }
}

// Returns the pieces that anyone saw any part of.
pub fn shown_pieces(players: [Player]) -> Set<Piece> {
  claim every piece: Piece {
    result.has(piece) == any player in players { has_shown(player, piece) }
  }

  var pieces = Set<Piece>()
  for player in players {
    spec before = pieces
    for i, download in player.playback.arrived {
      invariant every piece: Piece {
        pieces.has(piece)
          == (before.has(piece)
            or (piece.film == player.film_id and is_among(piece, player.playback.arrived[..i])))
      }

      if download.was_shown { pieces.add(player.piece(download)) }
    }
  }

  pieces
}
