// One viewer's player: what it requests, when it shows video and when it has to wait.

import ./actions { follow_seeks, in_order, is_between, is_cued, no_seek_until, off_screen_ms }
import ./catalog { Film }
import ./conversions { Conversions, Piece }
import ./downloads { Download, Service, own_rate }
import ./events { sooner }
import ./hidden
import ./jobs { Resource }
import ./pauses { Pause, Reason, is_paused_at, record_wait }
import ./playback { Playback }
import ./quality { Choice, Chooser, choice_of }
import ./scenario { Action, Height, Length, Millis, Viewer }

pub type Mode = stopped | playing | on_hold

pub type Player {
  pub readonly viewer: Viewer,
  pub readonly film_id: Size,
  pub readonly film: Frozen<Film>,
  actions: List<Action>,
  taken: Size = 0,  // How many of those have been taken.
  pub readonly clock_ms: ProofOnly<Int> = proof_only(0),
  pub readonly mode: Mode = :stopped,
  waiting_for: Reason? = none,              // Why it can't show video yet, if it can't.
  pub readonly download: Download? = none,  // The one that's on its way.
  pub readonly abandoned: List<Download> = [],
  pub readonly playback: Playback,
  pub readonly pauses: List<Pause> = [],
  pub readonly chooser: Chooser,
}
  claim if @download is some(download) { download.segment == @playback.next_segment() }

  // The title has no segment past its end, so a player that stops there has no download either.
  claim @film.formats_line_up()
  claim if @mode is :stopped { @download is none }

  // It never requests a format that it can't play, or less than a whole segment.
  claim if @download is some(download) { download.suits(@viewer, @film) }
  claim every download in @playback.arrived { download.suits(@viewer, @film) }
  claim every download in @abandoned { download.suits(@viewer, @film) }

  // Its downloads are just what its chooser chose, and it requests at most one in a millisecond.
  claim @chooser.is_steady(@film, @viewer.device)
  claim every choice: Choice {
    @times_requested(choice) == @chooser.history.count(each => each == choice)
  }
  claim every j, later in @chooser.history {
    every earlier in @chooser.history[..j] { earlier.at_ms < later.at_ms }
  }
  claim every choice in @chooser.history {
    choice.at_ms < @clock_ms
      or (choice.at_ms == @clock_ms
        and @download is not none
        and @has_no_action_before(@clock_ms + 1))
  }

  // Nobody has seen a download that hasn't arrived.
  claim if @download is some(download) { not download.was_shown }
  claim every download in @abandoned { not download.was_shown }

  // A download's time is all accounted for, and nothing is shown before it has arrived.
  claim if @download is some(download) { download.ended_ms() == @clock_ms }
  claim every download in @playback.arrived { download.ended_ms() <= @clock_ms }
  claim every showing in @playback.showings {
    showing.download < @playback.arrived.size
      and @playback.arrived[showing.download].ended_ms() <= showing.at_ms
  }

  // Each action is taken at its time, and only showing video and seeking move the position.
  claim @actions == in_order(@viewer) and is_between(@actions, @taken, @clock_ms, @clock_ms)
  claim @playback.segment_ms == @film.segment_ms
  claim follow_seeks(@playback.showings, @actions)
  claim is_cued(@playback, @actions[..@taken], @clock_ms)

  claim @viewer.device.start_ms <= @viewer.device.buffer_ms
  claim every pause in @pauses { pause.is_explained() }

  // The next three groups are about hidden time, whose rule is in hidden.stet. Only a conversion
  // can hide time, and never its own.
  claim if @download is some(download) {
    hidden.waits_and_hides_only_if_converted(download, @film)
      and @chooser.history.last() == choice_of(download)
  }
  claim every pause in @pauses {
    hidden.is_only_behind_a_conversion(pause.delays, @has_needed_a_conversion())
  }

  // A resource that takes longer than a segment lasts can't keep up, so that's never excused.
  claim if @download is some(download) { hidden.is_at_most(download, @film.segment_ms) }
  claim every download in @playback.arrived { hidden.is_at_most(download, @film.segment_ms) }
  claim every download in @abandoned { hidden.is_at_most(download, @film.segment_ms) }

  // Nothing is hidden for the first segment after a `play` or a seek, whenever it was requested.
  claim if @download is some(download)
      and @playback.is_empty()
      and @waiting_for is some(:start | :seek) {
        hidden.is_at_most(download, 0)
      }

  // Time only passes in `advance`.
  claim every method except [advance] {
    @clock_ms == old @clock_ms
      and @pauses == old @pauses
      and @playback.showings == old @playback.showings
  }
  claim every method except [advance] {
    every resource: Resource { @used(resource) == (old self).used(resource) }
  }

  claim every method { @is_same_viewing_as(old self) }

pub fn Player.new(viewer: Viewer, film_id: Size, take film: Frozen<Film>, cap: Height?) -> Player {
  proved require viewer.device.start_ms <= viewer.device.buffer_ms and film.formats_line_up()

  Player {
    viewer,
    actions: in_order(viewer),
    playback: Playback(film.segment_ms),
    film_id,
    film,
    chooser: Chooser(cap),
  }
}

// Makes the decisions that are due at this instant.
pub fn Player.react(edit self, now: Millis, started: Conversions) {
  proved require now == @clock_ms
  claim @has_something_to_do()
  claim every conversions: Conversions {
    if (old self).has_waited_for(conversions) { @has_waited_for(conversions) }
  }

  while @actions.get(@taken) is some(action) and action.at_ms <= now {
    invariant every conversions: Conversions {
      if (old self).has_waited_for(conversions) { @has_waited_for(conversions) }
    }

    @take_action()
  }

  if @is_at_end() { @mode = :stopped }
  if @mode is :stopped { return }

  if @playback.is_empty() and @waiting_for is none { @waiting_for = :stall }
  if @has_enough_to_start() { @waiting_for = none }
  if @ms_until_request() == 0 { @request(now, started) }
}

// Returns how long the player can go before it has to react again, unless its download arrives
// first. Returns none if it never will.
pub fn Player.ms_until_decision(self, now: Millis) -> Int? {
  claim if result is none { @awaits_only_its_download() }
  claim every ms: Length {
    if ms <= (result else ms) { @has_no_action_before(now + ms) }
  }

  until_action = @actions.get(@taken).map(action => action.at_ms - now)
  if not @is_showing() { return until_action }
  sooner(until_action, sooner(@playback.ms_left_in_segment(), @ms_until_request()))
}

// Lets time pass. The download, if there is one, gets `service`.
pub fn Player.advance(edit self, now: Millis, ms: Length, service: Service?) {
  proved require now == @clock_ms and @has_no_action_before(now + ms)
  proved require @can_use(service) and @has_something_to_do()

  // A player that's playing either shows video for all of this time, or is in a pause for all of
  // it. No other time is added to its pauses, and none is taken away.
  spec is_shown = (old @mode) is :playing and (old @waiting_for) is none
  spec is_waiting = (old @mode) is :playing and not is_shown
  claim if is_shown {
    @playback.showings.last() is some(last)
      and last.at_ms <= now
      and off_screen_ms(@playback.showings) == now + ms
  } else {
    @playback.showings == old @playback.showings
  }

  claim every at_ms: Int {
    is_paused_at(@pauses, at_ms)
      == (is_paused_at(old @pauses, at_ms) or (is_waiting and now <= at_ms < now + ms))
  }

  claim @clock_ms == now + ms
  claim every resource: Resource {
    @used(resource) <= (old self).used(resource) + own_rate(service, resource) * ms
  }

  claim every conversions: Conversions {
    if (old self).has_waited_for(conversions) and (old self).may_get(service, conversions) {
      @has_waited_for(conversions)
    }
  }

  proof no_seek_until(@actions, @taken, off_screen_ms(@playback.showings), now, now + ms)
  if @is_showing() { @playback.show(now, ms) }
  @clock_ms = proof_only(now + ms)
  prove follow_seeks(@playback.showings, @actions)
  prove is_cued(@playback, @actions[..@taken], @clock_ms)

  var download = @download.take() else return
  given = service else panic("every download is served")
  delays_before = download.delays
  hidden_ms = download.advance(given, ms)
  if @mode is :playing and @waiting_for is some(reason) {
    pause = Pause { at_ms: now, position_ms: @playback.position_ms, reason, delays: delays_before }
    record_wait(edit @pauses, pause, given.share, ms, hidden_ms)
  }

  if download.has_arrived() { @playback.add(download) } else { @download = download }
}

pub fn Player.piece(self, download: Download) -> Piece {
  Piece { film: @film_id, encoding: download.encoding, segment: download.segment }
}

pub fn Player.is_at_end(self) -> Bool { @playback.position_ms == @film.length_ms() }

fn Player.is_showing(self) -> Bool { @mode is :playing and @waiting_for is none }

fn Player.has_the_rest(self) -> Bool { @playback.next_segment() == @film.segment_count }

fn Player.has_enough_to_start(self) -> Bool {
  @playback.buffered_ms() >= @viewer.device.start_ms or @has_the_rest()
}

// Returns how much video has to be shown before the next request, or none if none is coming.
fn Player.ms_until_request(self) -> Int? {
  if @download is not none or @has_the_rest() { return none }
  max(@playback.buffered_ms() - @viewer.device.buffer_ms + 1, 0)
}

fn Player.request(edit self, now: Millis, started: Conversions) {
  proved require now == @clock_ms and @download is none and @has_no_action_before(now + 1)
  proved require @mode is not :stopped

  // A conversion can't excuse more time than it has been worked on.
  claim @download is some(download)
    and hidden.is_at_most(download, started.worked_ms(@piece(download)))

  segment = @playback.next_segment()
  held_ms = @playback.buffered_ms()
  encoding = @chooser.choose(@film, @viewer.device, segment, @playback.arrived, held_ms, now)
  piece = Piece { film: @film_id, encoding, segment }
  hidden_limit_ms = hidden.limit_ms(piece, started, @playback, @waiting_for)
  @download = Download(@film, segment, encoding, @viewer.is_at_home, now, hidden_limit_ms)
  @chooser.record_request(encoding, segment, @film, now)
}

fn Player.take_action(edit self) {
  proved require @taken < @actions.size and @actions[@taken].at_ms <= @clock_ms

  @taken += 1
  match @actions[@taken - 1].press {
    :play => {
      if @mode is :stopped { @waiting_for = :start }
      @mode = :playing
    }
    :hold => if @mode is :playing { @mode = :on_hold }
    :seek(to_ms) => {
      @playback.seek(to_ms)
      @waiting_for = :seek
      if @download?.segment != @playback.next_segment() { abandon(edit @download, edit @abandoned) }
      if edit @download is some(download) {
        hidden.after_seek(edit download, @playback, @waiting_for)
      }
    }
    :stop => {
      @mode = :stopped
      @playback.empty_buffer()
      abandon(edit @download, edit @abandoned)
    }
  }
}

fn abandon(edit current: Download?, edit abandoned: List<Download>) {
  if current.take() is some(download) { abandoned.push(download) }
}

// Returns every download that the player has requested, in the order of the requests.
pub fn Player.downloads(self) -> List<Download> {
  claim every choice: Choice {
    result.count(download => choice_of(download) == choice) == @times_requested(choice)
  }

  claim every j, later in result {
    every earlier in result[..j] { earlier.requested_ms <= later.requested_ms }
  }

  claim every download in result { download.suits(@viewer, @film) }
  claim every download in @playback.arrived { result.has(download) }
  claim every download in result { not download.was_shown or @playback.arrived.has(download) }
  claim every resource: Resource {
    result.sum(download => download.job.used(resource)) == @used(resource)
  }

  claim every conversions: Conversions {
    if @has_waited_for(conversions) {
      every download in result { has_waited(download, @film_id, @film, conversions) }
    }
  }

  var downloads = @playback.arrived + @abandoned
  if @download is some(download) { downloads.push(download) }
  downloads.sort_by_int(download => download.requested_ms)
  downloads
}

// The rest of this file defines the terms that its claims use.

pub spec fn Player.is_same_viewing_as(self, other: Player) -> Bool {
  @viewer == other.viewer
    and @film_id == other.film_id
    and @film == other.film
    and @chooser.cap == other.chooser.cap
}

pub spec fn Player.times_requested(self, choice: Choice) -> Int {
  @playback.arrived.count(download => choice_of(download) == choice)
    + @abandoned.count(download => choice_of(download) == choice)
    + if @download is some(download) and choice_of(download) == choice { 1 } else { 0 }
}

pub spec fn Player.has_needed_a_conversion(self) -> Bool {
  any choice in @chooser.history { @film.is_converted(choice.encoding, choice.segment) }
}

// Returns how much of a resource all of its downloads have had.
pub spec fn Player.used(self, resource: Resource) -> Int {
  @playback.arrived.sum(download => download.job.used(resource))
    + @abandoned.sum(download => download.job.used(resource))
    + if @download is some(download) { download.job.used(resource) } else { 0 }
}

// Says that no part of any download was read or sent until its segment had been converted.
pub spec fn Player.has_waited_for(self, conversions: Conversions) -> Bool {
  if @download is some(current) and not has_waited(current, @film_id, @film, conversions) {
    return false
  }

  (every download in @playback.arrived { has_waited(download, @film_id, @film, conversions) })
    and (every download in @abandoned { has_waited(download, @film_id, @film, conversions) })
}

pub spec fn has_waited(
  download: Download,
  film_id: Size,
  film: Film,
  conversions: Conversions,
) -> Bool {
  piece = Piece { film: film_id, encoding: download.encoding, segment: download.segment }
  download.job.stages.all(stage => stage.done == 0)
    or conversions.was_on_disk_before(piece, film, download.ended_ms())
}

pub spec fn Player.has_no_action_before(self, at_ms: Int) -> Bool {
  @taken >= @actions.size or @actions[@taken].at_ms >= at_ms
}

pub spec fn Player.awaits_only_its_download(self) -> Bool {
  @taken == @actions.size and (@mode is not :playing or @waiting_for is not none)
}

pub spec fn Player.is_idle(self) -> Bool {
  @mode is not :playing
    and @download is none
    and every action in @viewer.actions { action.at_ms <= @clock_ms }
}

// Says that the download's own job only gets a share if its segment is on the disk by now.
pub spec fn Player.may_get(self, service: Service?, conversions: Conversions) -> Bool {
  download = @download else return true
  piece = Piece { film: @film_id, encoding: download.encoding, segment: download.segment }
  service?.is_converting == true or conversions.was_on_disk_before(piece, @film, @clock_ms + 1)
}

pub spec fn Player.can_use(self, service: Service?) -> Bool {
  download = @download else return true
  given = service else return false
  if given.is_converting {
    @film.is_converted(download.encoding, download.segment)
  } else {
    download.job.can_use(given.share)
  }
}

// Says that it isn't kept waiting with no download on its way, which no pause would record.
pub spec fn Player.has_something_to_do(self) -> Bool {
  @mode is not :playing or @waiting_for is none or @download is not none
}
