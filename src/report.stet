// What a caller gets back.

import json { Json }

import ./actions { in_order }
import ./catalog { Film, has_no_repeats }
import ./conversions { Conversions, Piece }
import ./downloads { Download }
import ./evening { Evening, used_by }
import ./jobs { Resource }
import ./pauses { Delays, Reason }
import ./player { Player }
import ./quality { Choice, choice_of, outranks }
import ./rules
import ./scenario { Server, Title }
import ./waste { Tally, has_shown, shown_pieces }

part proofs/report

pub data Report {
  ended_ms: Int,
  viewers: List<ViewerReport>,
  conversions: List<Conversion>,
  work: Tally,
}

pub Report is Json

pub data ViewerReport {
  name: Text,
  outcome: Outcome,
  pauses: List<Pause>,
  quality_changes: List<QualityChange>,
  work: Tally,  // Only for this viewer's downloads, since conversions are shared.
  requests: List<Request>,
  showings: List<Showing>,
}

// How things stood when the run ended. It's `watching` only if `until_ms` cut the viewer off.
pub type Outcome = finished | stopped | on_hold | watching

// A time when the viewer wanted video and had to wait.
pub data Pause {
  at_ms: Int,
  duration_ms: Int,
  position_ms: Int,
  reason: Reason,
  bottleneck: Resource,  // The longest of the delays, leaving out their hidden time.
  delays: Delays,
}

// A change in the format on the screen. One that's only downloaded doesn't count.
pub data QualityChange { at_ms: Int, position_ms: Int, from: Text, to: Text }

pub data Request {
  at_ms: Int,
  duration_ms: Int,
  segment: Int,
  format: Text,
  has_arrived: Bool,
  was_shown: Bool,
}

// An unbroken stretch of one segment on the screen, which starts `position_ms` into the title.
pub data Showing { at_ms: Int, duration_ms: Int, position_ms: Int, segment: Int, format: Text }

// It has no `finished_ms` if everyone lost interest first, or the run ended.
pub data Conversion {
  title: Text,
  format: Text,
  segment: Int,
  started_ms: Int,
  finished_ms: Int?,
  was_shown: Bool,
}

pub fn Report.of(evening: Evening) -> Report {
  proved require evening.is_over()
  claim rules.hold(evening.scenario, result)
  claim result.viewers.size == evening.players.size
    and every i, seen in result.viewers { has_the_pauses_of(seen, evening.players[i]) }

  shown = shown_pieces(evening.players)
  viewers = evening.players.map(viewer_report)
  listed = conversions(evening, shown)
  prove every i, player in evening.players {
    rules.hold_for_viewer(
      evening.scenario.server,
      evening.scenario.viewers[i],
      evening.scenario.titles[player.film_id],
      viewers[i],
      listed,
    )
  } by {
    converted_first(evening, i, viewers[i].requests, listed)
    kept_to_the_cap(
      player,
      evening.scenario.server,
      evening.scenario.titles[player.film_id],
      viewers[i].requests,
    )
    waited_to_step_up(player, evening.scenario.titles[player.film_id], viewers[i].requests)
    hid_only_behind_conversions(player, evening.scenario.titles[player.film_id], viewers[i])
  }

  prove every conversion in listed {
    every piece: Piece {
      if conversion.is_of(piece, evening) {
        shown.has(piece) == rules.was_seen(conversion, evening.scenario.viewers, viewers)
      }
    }
  } by {
    seen_by_anyone(evening, viewers, conversion, piece)
  }

  Report { ended_ms: evening.now, viewers, conversions: listed, work: all_work(evening, shown) }
}

fn all_work(evening: Evening, shown: Set<Piece>) -> Tally {
  claim rules.fits_the_server(result.total, evening.scenario.server, evening.now)

  var work = Tally {}
  for at, player in evening.players {
    invariant every resource: Resource {
      work.total.used(resource) <= used_by(evening.players[..at], resource)
    }

    work.add_downloads(player)
  }

  for piece, conversion in evening.conversions.by_piece {
    invariant every resource: Resource {
      work.total.used(resource) + _rest.entry_list().sum(entry => entry.value.job.used(resource))
        <= used_by(evening.players, resource) + evening.conversions.used(resource)
    }

    work.add(conversion.job, shown.has(piece))
  }

  work
}

fn conversions(evening: Evening, shown: Set<Piece>) -> List<Conversion> {
  claim rules.converts_nothing_twice(result) and lists(result, evening)
  claim rules.converts_nothing_ready(evening.scenario.titles, result)
  claim every each in result {
    any piece, _ in evening.conversions.by_piece {
      each.is_of(piece, evening) and each.was_shown == shown.has(piece)
    }
  }

  evening.conversions.by_piece.map((piece, conversion) => {
    film = evening.films[piece.film]
    Conversion {
      title: film.name,
      format: film.encodings[piece.encoding].name,
      segment: piece.segment,
      started_ms: conversion.started_ms,
      finished_ms: conversion.finished_ms,
      was_shown: shown.has(piece),
    }
  })
}

fn viewer_report(player: Player) -> ViewerReport {
  claim result.name == player.viewer.name
  claim rules.name_their_bottlenecks(result.pauses) and rules.marks_only_what_was_shown(result)
  claim result.outcome is not :watching or player.mode is :playing
  claim are_of(result.showings, player) and are_chosen_by(result.requests, player)
  claim has_the_pauses_of(result, player)
  claim rules.goes_in_order_except_after_a_seek(in_order(player.viewer), result.showings)
  claim every title: Title {
    if player.film.is_from(title) {
      rules.requests_only_what_it_can_play(player.viewer, title, result.requests)
        and rules.shows_only_what_has_arrived(title, result)
    }
  }

  claim every converted: Conversions {
    if player.has_waited_for(converted) { came_from_the_disk(result.requests, player, converted) }
  }

  var work = Tally {}
  work.add_downloads(player)
  shown = showings(player)
  ViewerReport {
    name: player.viewer.name,
    outcome: outcome(player),
    pauses: pauses(player),
    quality_changes: quality_changes(shown),
    work,
    requests: requests(player),
    showings: shown,
  }
}

fn outcome(player: Player) -> Outcome {
  if player.is_at_end() { return :finished }
  match player.mode {
    :stopped => :stopped
    :on_hold => :on_hold
    :playing => :watching
  }
}

fn pauses(player: Player) -> List<Pause> {
  player.pauses.map(pause => Pause {
    at_ms: pause.at_ms,
    duration_ms: pause.duration_ms,
    position_ms: pause.position_ms,
    reason: pause.reason,
    bottleneck: pause.delays.bottleneck(),
    delays: pause.delays,
  })
}

fn quality_changes(shown: [Showing]) -> List<QualityChange> {
  var changes = List<QualityChange>()
  for i in 1..shown.size {
    from = shown[i - 1].format
    next = shown[i]
    if next.format == from { continue }
    changes.push(QualityChange {
      at_ms: next.at_ms,
      position_ms: next.position_ms,
      from,
      to: next.format,
    })
  }

  changes
}

fn requests(player: Player) -> List<Request> {
  claim are_chosen_by(result, player)

  downloads = player.downloads()
  proof in_the_order_chosen(downloads, player.chooser.history)
  downloads.map(download => Request {
    at_ms: download.requested_ms,
    duration_ms: download.delays.total_ms(),
    segment: download.segment,
    format: player.film.encodings[download.encoding].name,
    has_arrived: download.has_arrived(),
    was_shown: download.was_shown,
  })
}

fn showings(player: Player) -> List<Showing> {
  claim rules.goes_in_order_except_after_a_seek(in_order(player.viewer), result)

  player.playback.showings.map(showing => {
    download = player.playback.arrived[showing.download]
    Showing {
      at_ms: showing.at_ms,
      duration_ms: showing.duration_ms(),
      position_ms: showing.from_ms,
      segment: download.segment,
      format: player.film.encodings[download.encoding].name,
    }
  })
}

spec fn has_the_pauses_of(seen: ViewerReport, player: Player) -> Bool {
  seen.pauses.size == player.pauses.size and every i, pause in seen.pauses {
    pause.at_ms == player.pauses[i].at_ms
      and pause.duration_ms == player.pauses[i].duration_ms
      and pause.delays == player.pauses[i].delays
  }
}
