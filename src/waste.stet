// Adds up the server's work, and the part of it that nobody saw.

import ./conversions { Piece }
import ./jobs { Job }
import ./player { Player }

// Converting takes a recipe's cost in `conversion_work` for each millisecond of video.
pub data Work { disk_bytes: Int = 0, conversion_work: Int = 0, upload_bytes: Int = 0 }

// `total` includes `wasted`.
pub data Tally { total: Work = Work {}, wasted: Work = Work {} }

pub fn Tally.add(edit self, job: Job, was_shown: Bool) {
  @total.add(job)
  if not was_shown { @wasted.add(job) }
}

pub fn Tally.add_downloads(edit self, player: Player) {
  for download in player.downloads() { @add(download.job, download.was_shown) }
}

fn Work.add(edit self, job: Job) {
  for stage in job.stages {
    match stage.resource {
      :disk => @disk_bytes += stage.bytes_done()
      :conversion => @conversion_work += stage.done
      :upload => @upload_bytes += stage.bytes_done()
    }
  }
}

// Returns the pieces that anyone saw any part of.
pub fn shown_pieces(players: [Player]) -> Set<Piece> {
  var pieces = Set<Piece>()
  for player in players {
    for download in player.playback.arrived {
      if download.was_shown { pieces.add(player.piece(download)) }
    }
  }

  pieces
}
