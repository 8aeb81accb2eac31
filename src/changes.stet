// The changes to a night that advice tries.

import ./catalog { Encoding, Film, can_play, check_titles }
import ./jobs { Resource, capacity, parts }
import ./rules { makes_sense }
import ./scenario {
  ByteCount, Format, Length, Recipe, Scenario, Server, Title, max_bytes, max_ms, max_power,
}

const raise_percents = [125, 150, 200, 400]

// `without` holds the name of a viewer.
pub type Change = prepare(Preparation) | raise(Raise) | without(Text)

// Making all of a format's segments ready. The price is for those that weren't ready yet.
pub data Preparation { title: Text, format: Text, bytes: Int, takes_ms: Length }

// A new value for one of the server's settings.
pub data Raise { resource: Resource, to: Int } where 1 <= to <= limit(resource)

fn limit(resource: Resource) -> Int {
  match resource {
    :disk | :upload => max_bytes
    :conversion => max_power
  }
}

pub fn changed(scenario: Scenario, change: Change) -> Scenario {
  claim if makes_sense(scenario) { makes_sense(result) }
  claim differs_only_by(change, scenario, result)

  match change {
    :prepare(preparation) => Scenario {
      ..scenario,
      titles: scenario.titles.map(title => prepared(title, preparation)),
    }
    :raise(raise) => Scenario { ..scenario, server: raised(scenario.server, raise) }
    :without(name) => Scenario {
      ..scenario,
      viewers: scenario.viewers.filter(viewer => viewer.name != name),
    }
  }
}

fn prepared(title: Title, preparation: Preparation) -> Title {
  if title.name != preparation.title { return title }
  Title {
    ..title,
    formats: title.formats.map(format => if format.name == preparation.format {
      all_ready(format)
    } else {
      format
    }),
  }
}

fn all_ready(format: Format) -> Format {
  ready_segments = format.segment_bytes.size
  Format { ..format, recipe: format.recipe.map(recipe => Recipe { ..recipe, ready_segments }) }
}

fn raised(server: Server, raise: Raise) -> Server {
  match raise.resource {
    :disk => Server { ..server, disk_bytes_per_second: raise.to }
    :conversion => Server { ..server, conversion_power: raise.to }
    :upload => Server { ..server, upload_bytes_per_second: raise.to }
  }
}

// Returns a change for each format that somebody could watch, and that can be prepared.
pub fn preparations(scenario: Scenario) -> List<Change> {
  claim if makes_sense(scenario) { succeeds }

  var changes = List<Change>()
  for film in check_titles(scenario.titles) {
    for encoding in film.encodings {
      is_playable = scenario.viewers.any(
        viewer => viewer.title == film.name and can_play(viewer.device, encoding)
      )
      if is_playable and preparation_of(encoding, film, scenario.server) is some(preparation) {
        changes.push(:prepare(preparation))
      }
    }
  }

  changes
}

// Returns none if there's nothing left to convert, or if that would outlast the longest run.
fn preparation_of(encoding: Encoding, film: Film, server: Server) -> Preparation? {
  source = try encoding.source
  to_read = film.encodings[source.encoding].segment_bytes[source.ready_segments..]
  to_write = encoding.segment_bytes[source.ready_segments..]
  converting_ms = (source.cost * film.segment_ms).ceil_div(server.conversion_power)
  takes_ms = disk_ms(to_read, server) + to_write.size * converting_ms + disk_ms(to_write, server)
  if to_write.is_empty() or takes_ms > max_ms { return none }

  // The disk writes these within that time, so their total fits in 64 bits.
  bytes = to_write.sum(each => Int(each))
  Preparation { title: film.name, format: encoding.name, bytes, takes_ms: Int(takes_ms) }
}

// Returns how long an idle disk takes to read or write these, one after another.
fn disk_ms(segment_bytes: [ByteCount], server: Server) -> i128 {
  segment_bytes.sum(bytes => i128((1000 * bytes).ceil_div(server.disk_bytes_per_second)))
}

// Returns the raises that the resource's limit allows, the smallest first.
pub fn raises(server: Server, resource: Resource) -> List<Change> {
  setting: Int = match resource {
    :disk => server.disk_bytes_per_second
    :conversion => server.conversion_power
    :upload => server.upload_bytes_per_second
  }

  raise_percents
    .map(percent => (setting * percent).ceil_div(100))
    .filter(to => to <= limit(resource))
    .map(to => Change.raise(Raise { resource, to }))
}

// The rest of this file defines the terms that its claims use.

spec fn differs_only_by(change: Change, before: Scenario, after: Scenario) -> Bool {
  match change {
    :prepare(preparation) => after == Scenario { ..before, titles: after.titles }
      and after.titles.size == before.titles.size
      and every i, title in before.titles { is_prepared(preparation, title, after.titles[i]) }
    :raise(raise) => after == Scenario { ..before, server: after.server }
      and after.server.convert_ahead == before.server.convert_ahead
      and after.server.max_away_height == before.server.max_away_height
      and every resource: Resource {
        capacity(after.server, resource)
          == if resource == raise.resource {
            raise.to * parts
          } else {
            capacity(before.server, resource)
          }
      }
    :without(name) => after == Scenario { ..before, viewers: after.viewers }
      and after.viewers == before.viewers.filter(viewer => viewer.name != name)
  }
}

spec fn is_prepared(preparation: Preparation, before: Title, after: Title) -> Bool {
  after == Title { ..before, formats: after.formats }
    and after.formats.size == before.formats.size
    and every i, format in before.formats {
      if before.name == preparation.title
          and format.name == preparation.format
          and format.recipe is some(recipe) {
        after.formats[i] == Format {
          ..format,
          recipe: Recipe { ..recipe, ready_segments: format.segment_bytes.size },
        }
      } else {
        after.formats[i] == format
      }
    }
}
