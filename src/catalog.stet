// Checks a scenario's titles and viewers, and resolves the names that link them.

import ./rules { average_bytes, can_be_made, is_watchable }
import ./scenario { ByteCount, Count, Device, Format, Height, Length, Power, Title, Viewer, max_ms }

// Why a scenario can't be run, in words for whoever wrote it.
pub data Refusal { message: Text }

pub Refusal is Shown {
  fn text(self) -> Text { @message }
}

// A title that has been checked.
pub data Film { name: Text, segment_ms: Length, segment_count: Size, encodings: List<Encoding> }

// A format that has been checked.
pub data Encoding {
  name: Text,
  codec: Text,
  height: Height,
  segment_bytes: List<ByteCount>,
  average_bytes: Int,
  source: Source?,
}

pub data Source { encoding: Size, cost: Power, ready_segments: Count }

// A segment needs no converting if its format is stored, or if it was converted before the night.
pub fn Encoding.needs_converting(self, segment: Int) -> Bool {
  @source is some(source) and segment >= source.ready_segments
}

pub fn Film.length_ms(self) -> Int { @segment_count * @segment_ms }

pub spec fn Film.formats_line_up(self) -> Bool {
  every encoding in @encodings { encoding.segment_bytes.size == @segment_count }
}

pub fn can_play(device: Device, encoding: Encoding) -> Bool {
  claim if result {
    any codec in device.codecs { codec == encoding.codec }
  }

  claim if result { encoding.height <= device.max_height }

  encoding.height <= device.max_height and device.codecs.has(encoding.codec)
}

pub fn check_titles(titles: [Title]) -> List<Film> {
  claim if succeeds {
    result.size == titles.size and every i, film in result { film.is_from(titles[i]) }
  }

  claim if succeeds { has_distinct_names(titles) }
  claim succeeds
    == (has_no_repeats(titles.map(title => title.name))
      and every title in titles { is_watchable(title) })

  if first_repeat(titles.map(title => title.name)) is some(name) {
    refuse("two titles are named \"{name}\"")
  }

  titles.map(check_title)
}

// Returns the position of each viewer's film.
pub fn check_viewers(viewers: [Viewer], films: [Film]) -> List<Size> {
  claim succeeds
    == (has_no_repeats(viewers.map(viewer => viewer.name))
      and every viewer in viewers { has_film(viewer, films) })
  claim if succeeds {
    result.size == viewers.size
      and every i, id in result { id < films.size and films[id].name == viewers[i].title }
  }

  claim if succeeds {
    every viewer in viewers { viewer.device.start_ms <= viewer.device.buffer_ms }
  }

  if first_repeat(viewers.map(viewer => viewer.name)) is some(name) {
    refuse("two viewers are named \"{name}\"")
  }

  viewers.map(viewer => check_viewer(viewer, films))
}

fn check_title(title: Title) -> Film {
  claim succeeds == is_watchable(title)
  claim if succeeds {
    result.is_from(title) and has_no_repeats(title.formats.map(format => format.name))
  }

  subject = "title \"{title.name}\""
  first = title.formats.first() else refuse("{subject} has no formats")
  segment_count = first.segment_bytes.size
  if segment_count == 0 { refuse("{subject} has no segments") }
  if segment_count > max_ms / title.segment_ms { refuse("{subject} is longer than {max_ms} ms") }
  if title.formats.any(format => format.segment_bytes.size != segment_count) {
    refuse("{subject} has formats with different numbers of segments")
  }

  if first_repeat(title.formats.map(format => format.name)) is some(name) {
    refuse("{subject} has two formats named \"{name}\"")
  }

  encodings = title.formats.map(format => Encoding {
    name: format.name,
    codec: format.codec,
    height: format.height,
    segment_bytes: format.segment_bytes,
    average_bytes: Int(format.segment_bytes.sum(bytes => i128(bytes)) / segment_count),
    source: find_source(title, format),
  })

  Film { name: title.name, segment_ms: title.segment_ms, segment_count, encodings }
}

fn find_source(title: Title, format: Format) -> Source? {
  claim succeeds == can_be_made(format, title)
  claim if succeeds { follows_recipe(result, format, title) }

  recipe = try format.recipe
  encoding = title.formats.find_where(other => other.name == recipe.from and other.recipe is none)
    else refuse("title \"{title.name}\" has no stored format \"{recipe.from}\" to convert from")

  if recipe.ready_segments > format.segment_bytes.size {
    refuse(
      "title \"{title.name}\" has more ready_segments of \"{format.name}\" than it has segments"
    )
  }

  Source { encoding, cost: recipe.cost, ready_segments: recipe.ready_segments }
}

fn check_viewer(viewer: Viewer, films: [Film]) -> Size {
  claim succeeds == has_film(viewer, films)

  subject = "viewer \"{viewer.name}\""
  film_id = films.find_where(film => film.name == viewer.title)
    else refuse("{subject} watches \"{viewer.title}\", which isn't a title")

  film = films[film_id]
  if not film.encodings.any(encoding => can_play(viewer.device, encoding)) {
    refuse("{subject} can't play any format of \"{film.name}\"")
  }

  // Such a player would stop downloading before it had enough to start.
  if viewer.device.start_ms > viewer.device.buffer_ms {
    refuse("{subject} has a start_ms above its buffer_ms")
  }

  for action in viewer.actions {
    if action.press is :seek(to_ms) and to_ms > film.length_ms() {
      refuse("{subject} seeks to {to_ms} ms, past the end of \"{film.name}\"")
    }
  }

  film_id
}

fn first_repeat(names: [Text]) -> Text? {
  claim (result is none) == has_no_repeats(names)

  var seen = Set<Text>()
  for at, name in names {
    invariant every other: Text { seen.has(other) == names[..at].has(other) }

    if seen.has(name) { return name }
    seen.add(name)
  }

  none
}

fn refuse(take message: Text) -> never { fail Refusal { message } }

// The rest of this file defines the terms that its claims use.

pub spec fn Film.is_converted(self, encoding: Size, segment: Size) -> Bool {
  encoding < @encodings.size and @encodings[encoding].needs_converting(segment)
}

// Says that checking the title lost and changed nothing.
pub spec fn Film.is_from(self, title: Title) -> Bool {
  @name == title.name
    and @segment_ms == title.segment_ms
    and @encodings.size == title.formats.size
    and every i, encoding in @encodings {
      encoding.is_from(title.formats[i], title) and encoding.segment_bytes.size == @segment_count
    }
}

spec fn Encoding.is_from(self, format: Format, title: Title) -> Bool {
  @name == format.name
    and @codec == format.codec
    and @height == format.height
    and @segment_bytes == format.segment_bytes
    and @average_bytes == average_bytes(format)
    and follows_recipe(@source, format, title)
}

spec fn follows_recipe(source: Source?, format: Format, title: Title) -> Bool {
  opaque
  recipe = format.recipe else return source is none
  source is some(found)
    and found.cost == recipe.cost
    and found.ready_segments == recipe.ready_segments
    and found.encoding < title.formats.size
    and title.formats[found.encoding].name == recipe.from
    and title.formats[found.encoding].recipe is none
}

// So a name in a report stands for only one title, or one of its formats.
pub spec fn has_distinct_names(titles: [Title]) -> Bool {
  has_no_repeats(titles.map(title => title.name))
    and every title in titles { has_no_repeats(title.formats.map(format => format.name)) }
}

pub spec fn has_no_repeats(names: [Text]) -> Bool {
  every j in 0..names.size {
    every i in 0..j { names[i] != names[j] }
  }
}

pub spec fn has_film(viewer: Viewer, films: [Film]) -> Bool {
  opaque
  film = films.first_where(each => each.name == viewer.title) else return false
  (any encoding in film.encodings { can_play(viewer.device, encoding) })
    and viewer.device.start_ms <= viewer.device.buffer_ms
    and every action in viewer.actions {
      if action.press is :seek(to_ms) { to_ms <= film.segment_count * film.segment_ms }
    }
}
