// What's proved of every report. These rules read only a scenario and its report, as a caller
// could. The only code that they share with the simulator is `in_order`, which has its own claims.

import ./actions { in_order, last_seek }
import ./catalog { has_distinct_names, has_no_repeats }
import ./report { Conversion, Pause, Report, Request, Showing, ViewerReport }
import ./scenario { Action, Device, Format, Scenario, Server, Title, Viewer, max_ms }
import ./waste { Work }

// These are the scenarios that aren't refused.
pub spec fn makes_sense(scenario: Scenario) -> Bool {
  has_no_repeats(scenario.titles.map(title => title.name))
    and has_no_repeats(scenario.viewers.map(viewer => viewer.name))
    and (every title in scenario.titles { is_watchable(title) })
    and every viewer in scenario.viewers {
      any title in scenario.titles { title.name == viewer.title and can_watch(viewer, title) }
    }
}

// No cap causes a night to be refused.
claim every scenario: Scenario {
  makes_sense(scenario) == makes_sense(Scenario {
    ..scenario,
    server: Server { ..scenario.server, max_away_height: 0 },
  })
}

pub spec fn is_watchable(title: Title) -> Bool {
  has_no_repeats(title.formats.map(format => format.name))
    and 0 < length_ms(title) <= max_ms
    and every format in title.formats {
      format.segment_bytes.size == title.formats[0].segment_bytes.size
        and can_be_made(format, title)
    }
}

pub spec fn can_be_made(format: Format, title: Title) -> Bool {
  recipe = format.recipe else return true
  recipe.ready_segments <= format.segment_bytes.size
    and any source in title.formats { source.name == recipe.from and source.recipe is none }
}

pub spec fn can_watch(viewer: Viewer, title: Title) -> Bool {
  (any format in title.formats { is_playable(format, viewer.device) })
    and viewer.device.start_ms <= viewer.device.buffer_ms
    and every action in viewer.actions {
      if action.press is :seek(to_ms) { to_ms <= length_ms(title) }
    }
}

spec fn length_ms(title: Title) -> Int {
  first = title.formats.first() else return 0
  first.segment_bytes.size * title.segment_ms
}

spec fn is_playable(format: Format, device: Device) -> Bool {
  format.height <= device.max_height and device.codecs.has(format.codec)
}

pub spec fn hold(scenario: Scenario, report: Report) -> Bool {
  has_distinct_names(scenario.titles)
    and converts_nothing_twice(report.conversions)
    and converts_nothing_ready(scenario.titles, report.conversions)
    and fits_the_server(report.work.total, scenario.server, report.ended_ms)
    and cuts_nobody_off(scenario, report)
    and report.viewers.size == scenario.viewers.size
    and (every conversion in report.conversions {
      conversion.was_shown == was_seen(conversion, scenario.viewers, report.viewers)
    })
    and every i, viewer in scenario.viewers {
      any title in scenario.titles {
        title.name == viewer.title
          and hold_for_viewer(scenario.server, viewer, title, report.viewers[i], report.conversions)
      }
    }
}

pub spec fn hold_for_viewer(
  server: Server,
  viewer: Viewer,
  title: Title,
  seen: ViewerReport,
  conversions: [Conversion],
) -> Bool {
  opaque
  seen.name == viewer.name
    and requests_only_what_it_can_play(viewer, title, seen.requests)
    and keeps_to_the_cap(server, viewer, title, seen.requests)
    and waits_after_a_step_down(viewer, title, seen.requests)
    and is_converted_before_it_arrives(title, seen.requests, conversions)
    and marks_only_what_was_shown(seen)
    and name_their_bottlenecks(seen.pauses)
    and hides_time_only_behind_conversions(title, seen)
    and shows_only_what_has_arrived(title, seen)
    and goes_in_order_except_after_a_seek(in_order(viewer), seen.showings)
}

// A run ends at `until_ms`, or else after every action, with nobody still watching.
pub spec fn cuts_nobody_off(scenario: Scenario, report: Report) -> Bool {
  if report.ended_ms >= scenario.until_ms { return report.ended_ms == scenario.until_ms }
  (every seen in report.viewers { seen.outcome is not :watching })
    and every viewer in scenario.viewers {
      every action in viewer.actions { action.at_ms <= report.ended_ms }
    }
}

pub spec fn fits_the_server(work: Work, server: Server, ms: Int) -> Bool {
  work.disk_bytes * 1000 <= server.disk_bytes_per_second * ms
    and work.upload_bytes * 1000 <= server.upload_bytes_per_second * ms
    and work.conversion_work <= server.conversion_power * ms
}

pub spec fn converts_nothing_twice(conversions: [Conversion]) -> Bool {
  every j, later in conversions {
    every earlier in conversions[..j] {
      earlier.title != later.title
        or earlier.format != later.format
        or earlier.segment != later.segment
    }
  }
}

pub spec fn converts_nothing_ready(titles: [Title], conversions: [Conversion]) -> Bool {
  every conversion in conversions {
    any title in titles {
      title.name == conversion.title and lacks(title, conversion.format, conversion.segment)
    }
  }
}

// Says that the segment wasn't on the disk in that format when the night began.
pub spec fn lacks(title: Title, name: Str, segment: Int) -> Bool {
  any format in title.formats {
    format.name == name and not is_stored_or_ready(format, segment)
  }
}

pub spec fn requests_only_what_it_can_play(
  viewer: Viewer,
  title: Title,
  requests: [Request],
) -> Bool {
  every request in requests {
    any format in title.formats {
      format.name == request.format and is_playable(format, viewer.device)
    }
  }
}

// A viewer who's away only requests a format taller than the cap if they can play nothing shorter,
// and then it's always the same one.
pub spec fn keeps_to_the_cap(
  server: Server,
  viewer: Viewer,
  title: Title,
  requests: [Request],
) -> Bool {
  if viewer.is_at_home or server.max_away_height == 0 { return true }
  every request in requests {
    any i, format in title.formats {
      format.name == request.format
        and (format.height <= server.max_away_height or is_the_shortest(i, title, viewer.device))
    }
  }
}

// Of the formats that the device can play, the shortest comes first, then the smallest, then the
// one listed first.
spec fn is_the_shortest(i: Int, title: Title, device: Device) -> Bool {
  format = title.formats[i]
  every j, other in title.formats {
    if is_playable(other, device) {
      (format.height, average_bytes(format), i) <= (other.height, average_bytes(other), j)
    }
  }
}

// Requests are listed in the order that they were made. From one that's worse than the one before
// it until `settle_ms` have passed, none is better than the one before it.
pub spec fn waits_after_a_step_down(viewer: Viewer, title: Title, requests: [Request]) -> Bool {
  (every i in 1..requests.size { requests[i - 1].at_ms < requests[i].at_ms })
    and every up in 1..requests.size {
      every down in 1..up {
        if is_better(title, requests[down - 1].format, requests[down].format)
            and is_better(title, requests[up].format, requests[up - 1].format) {
          requests[up].at_ms >= requests[down].at_ms + viewer.device.settle_ms
        }
      }
    }
}

// The taller format is better, then the stored one, then the larger one, then the one listed first.
pub spec fn is_better(title: Title, name: Str, other_name: Str) -> Bool {
  opaque
  i = title.formats.find_where(format => format.name == name) else return false
  j = title.formats.find_where(format => format.name == other_name) else return false
  (one, other) = (title.formats[i], title.formats[j])
  if one.height != other.height { return one.height > other.height }
  if (one.recipe is none) != (other.recipe is none) { return one.recipe is none }
  if average_bytes(one) != average_bytes(other) { return average_bytes(one) > average_bytes(other) }
  i < j
}

pub spec fn average_bytes(format: Format) -> Int {
  opaque
  if format.segment_bytes.is_empty() { return 0 }
  format.segment_bytes.sum() / format.segment_bytes.size
}

pub spec fn shows_only_what_has_arrived(title: Title, seen: ViewerReport) -> Bool {
  every showing in seen.showings {
    showing.segment * title.segment_ms <= showing.position_ms
      and showing.duration_ms > 0
      and showing.position_ms + showing.duration_ms <= (showing.segment + 1) * title.segment_ms
      and any request in seen.requests {
        request.segment == showing.segment
          and request.format == showing.format
          and request.has_arrived
          and request.was_shown
          and request.at_ms + request.duration_ms <= showing.at_ms
      }
  }
}

pub spec fn is_stored_or_ready(format: Format, segment: Int) -> Bool {
  recipe = format.recipe else return true
  segment < recipe.ready_segments
}

pub spec fn is_converted_before_it_arrives(
  title: Title,
  requests: [Request],
  conversions: [Conversion],
) -> Bool {
  every request in requests {
    not request.has_arrived
      or (any format in title.formats {
        format.name == request.format and is_stored_or_ready(format, request.segment)
      })
      or any conversion in conversions {
        conversion.title == title.name
          and conversion.format == request.format
          and conversion.segment == request.segment
          and conversion.finished_ms is some(ms)
          and ms < request.at_ms + request.duration_ms
      }
  }
}

// Each showing starts at the target of the last seek since the one before it, or else where that
// one ended. None goes on past a seek.
pub spec fn goes_in_order_except_after_a_seek(actions: [Action], showings: [Showing]) -> Bool {
  every i, showing in showings {
    since_ms = if i == 0 { 0 } else { showings[i - 1].at_ms + showings[i - 1].duration_ms }
    reached_ms = if i == 0 { 0 } else { showings[i - 1].position_ms + showings[i - 1].duration_ms }
    since_ms <= showing.at_ms
      and showing.position_ms == (last_seek(actions, since_ms, showing.at_ms) else reached_ms)
      and last_seek(actions, showing.at_ms + 1, showing.at_ms + showing.duration_ms - 1) is none
  }
}

// Each pause's delays cover all of it. Leaving out their hidden time, none of them is longer than
// its bottleneck's.
pub spec fn name_their_bottlenecks(pauses: [Pause]) -> Bool {
  every pause in pauses {
    delays = pause.delays
    disk = delays.disk.ms - delays.disk.hidden_ms
    conversion = delays.conversion.ms - delays.conversion.hidden_ms
    upload = delays.upload.ms - delays.upload.hidden_ms
    blamed = match pause.bottleneck {
      :disk => disk
      :conversion => conversion
      :upload => upload
    }

    0 < pause.duration_ms <= delays.disk.ms + delays.conversion.ms + delays.upload.ms
      and blamed == max(disk, max(conversion, upload))
  }
}

// Conversion's own delay is never hidden. A viewer who requests only stored or ready segments has
// no hidden time at all, so each of their pauses is blamed on its longest delay.
pub spec fn hides_time_only_behind_conversions(title: Title, seen: ViewerReport) -> Bool {
  every pause in seen.pauses {
    pause.delays.conversion.hidden_ms == 0
      and ((pause.delays.disk.hidden_ms == 0 and pause.delays.upload.hidden_ms == 0)
        or any request in seen.requests { lacks(title, request.format, request.segment) })
  }
}

pub spec fn marks_only_what_was_shown(seen: ViewerReport) -> Bool {
  every request in seen.requests {
    not request.was_shown or has_showing(seen.showings, request.format, request.segment)
  }
}

pub spec fn was_seen(conversion: Conversion, viewers: [Viewer], seen: [ViewerReport]) -> Bool {
  any i in 0..min(viewers.size, seen.size) {
    viewers[i].title == conversion.title
      and has_showing(seen[i].showings, conversion.format, conversion.segment)
  }
}

pub spec fn has_showing(showings: [Showing], format: Str, segment: Int) -> Bool {
  any showing in showings { showing.format == format and showing.segment == segment }
}
