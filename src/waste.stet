// Adds up the server's work, and the part of it that nobody saw.

import ./conversions { Piece }
import ./jobs { Job, Resource }
import ./player { Player }

// Converting takes a recipe's cost in `conversion_work` for each millisecond of video.
pub data Work { disk_bytes: Int = 0, conversion_work: Int = 0, upload_bytes: Int = 0 }

// This is in the units of a job's stages.
pub spec fn Work.used(self, resource: Resource) -> Int {
  match resource {
    :disk => 1000 * @disk_bytes
    :conversion => @conversion_work
    :upload => 1000 * @upload_bytes
  }
}

// `total` includes `wasted`.
pub data Tally { total: Work = Work {}, wasted: Work = Work {} }

pub fn Tally.add(edit self, job: Job, was_shown: Bool) {
  claim every resource: Resource {
    @total.used(resource) <= (old @total).used(resource) + job.used(resource)
  }

  @total.add(job)
  if not was_shown { @wasted.add(job) }
}

pub fn Tally.add_downloads(edit self, player: Player) {
  claim every resource: Resource {
    @total.used(resource) <= (old @total).used(resource) + player.used(resource)
  }

  downloads = player.downloads()
  for at, download in downloads {
    invariant every resource: Resource {
      @total.used(resource)
        <= (old @total).used(resource) + downloads[..at].sum(each => each.job.used(resource))
    }

    @add(download.job, download.was_shown)
  }
}

fn Work.add(edit self, job: Job) {
  claim every resource: Resource {
    @used(resource) <= (old self).used(resource) + job.used(resource)
  }

  for at, stage in job.stages {
    invariant every resource: Resource {
      @used(resource)
        <= (old self).used(resource) + job.stages[..at].sum(each => each.used(resource))
    }

    match stage.resource {
      :disk => @disk_bytes += stage.bytes_done()
      :conversion => @conversion_work += stage.done
      :upload => @upload_bytes += stage.bytes_done()
    }
  }
}

// Returns the pieces that anyone saw any part of.
pub fn shown_pieces(players: [Player]) -> Set<Piece> {
  var pieces = Set<Piece>()
  for player in players {
    for download in player.playback.arrived {
      if download.was_shown { pieces.add(player.piece(download)) }
    }
  }

  pieces
}
