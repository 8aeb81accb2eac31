// One viewer's player: what it requests, when it shows video and when it has to wait.

import ./catalog { Film }
import ./conversions { Piece }
import ./downloads { Download, Service }
import ./pauses { Pause, Reason, record_wait }
import ./playback { Playback }
import ./quality
import ./scenario { Action, Button, Length, Millis, Viewer }

pub type Mode = stopped | playing | on_hold

pub type Player {
  pub readonly viewer: Viewer,
  pub readonly film_id: Size,
  pub readonly film: Frozen<Film>,
  actions: Deque<Action>,  // The ones still to come, in order.
  pub readonly mode: Mode = :stopped,
  waiting_for: Reason? = none,              // Why it can't show video yet, if it can't.
  pub readonly download: Download? = none,  // The one that's on its way.
  pub readonly abandoned: List<Download> = [],
  pub readonly playback: Playback,
  pub readonly pauses: List<Pause> = [],
}
  claim if @download is some(download) { download.segment == @playback.next_segment() }

  // It never requests a format that it can't play.
  claim if @download is some(download) { download.suits(@viewer, @film) }
  claim every download in @playback.arrived { download.suits(@viewer, @film) }
  claim every download in @abandoned { download.suits(@viewer, @film) }

  claim every method {
    @viewer == old @viewer and @film_id == old @film_id and @film == old @film
  }

pub fn Player.new(viewer: Viewer, film_id: Size, take film: Frozen<Film>) -> Player {
  Player {
    viewer,
    actions: Deque.of(viewer.actions.sorted_by(action => action.at_ms)),
    playback: Playback(film.segment_ms),
    film_id,
    film,
  }
}

// Makes the decisions that are due at this instant.
pub fn Player.react(edit self, now: Millis) {
  while @actions.first() is some(action) and action.at_ms <= now {
    @press(action.press)
    @actions.pop_front()
  }

  if @is_at_end() { @mode = :stopped }
  if @mode is :stopped { return }

  if @playback.is_empty() and @waiting_for is none { @waiting_for = :stall }
  if @has_enough_to_start() { @waiting_for = none }
  if @ms_until_request() == 0 { @request(now) }
}

// Returns how long the player can go before it has to react again, unless its download arrives
// first. Returns none if it never will.
pub fn Player.ms_until_decision(self, now: Millis) -> Int? {
  until_action = @actions.first().map(action => action.at_ms - now)
  if not @is_showing() { return until_action }
  sooner(until_action, sooner(@playback.ms_left_in_segment(), @ms_until_request()))
}

pub fn sooner(a: Int?, b: Int?) -> Int? { min(a else return b, b else return a) }

// Lets time pass. The download, if there is one, gets `service`.
pub fn Player.advance(edit self, now: Millis, ms: Length, service: Service?) {
  if @is_showing() { @playback.show(now, ms) }

  var download = @download.take() else return
  given = service else panic("every download is served")
  if @mode is :playing and @waiting_for is some(reason) {
    pause = Pause {
      at_ms: now,
      position_ms: @playback.position_ms,
      reason,
      delays: download.delays,
    }

    record_wait(edit @pauses, pause, given.share, ms)
  }

  download.advance(given, ms)
  if download.has_arrived() { @playback.add(download) } else { @download = download }
}

pub fn Player.piece(self, download: Download) -> Piece {
  Piece { film: @film_id, encoding: download.encoding, segment: download.segment }
}

pub fn Player.is_at_end(self) -> Bool { @playback.position_ms == @film.length_ms() }

fn Player.is_showing(self) -> Bool { @mode is :playing and @waiting_for is none }

fn Player.has_the_rest(self) -> Bool { @playback.next_segment() == @film.segment_count }

fn Player.has_enough_to_start(self) -> Bool {
  @playback.buffered_ms() >= @viewer.device.start_ms or @has_the_rest()
}

// Returns how much video has to be shown before the next request, or none if none is coming.
fn Player.ms_until_request(self) -> Int? {
  if @download is not none or @has_the_rest() { return none }
  max(@playback.buffered_ms() - @viewer.device.buffer_ms + 1, 0)
}

fn Player.request(edit self, now: Millis) {
  encoding = quality.choose(@film, @viewer.device, @playback.arrived)
  @download = Download(@film, @playback.next_segment(), encoding, @viewer.is_at_home, now)
}

fn Player.press(edit self, button: Button) {
  match button {
    :play => {
      if @mode is :stopped { @waiting_for = :start }
      @mode = :playing
    }
    :hold => if @mode is :playing { @mode = :on_hold }
    :seek(to_ms) => {
      @playback.seek(to_ms)
      @waiting_for = :seek
      if @download?.segment != @playback.next_segment() { abandon(edit @download, edit @abandoned) }
    }
    :stop => {
      @mode = :stopped
      @playback.empty_buffer()
      abandon(edit @download, edit @abandoned)
    }
  }
}

fn abandon(edit current: Download?, edit abandoned: List<Download>) {
  if current.take() is some(download) { abandoned.push(download) }
}

// Returns every download that the player has requested, in the order of the requests.
pub fn Player.downloads(self) -> List<Download> {
  claim every download in result { download.suits(@viewer, @film) }

  var downloads = @playback.arrived + @abandoned
  if @download is some(download) { downloads.push(download) }
  downloads.sort_by_int(download => download.requested_ms)
  downloads
}
