// Checks a scenario's titles and viewers, and resolves the names that link them.

import ./scenario { ByteCount, Device, Format, Height, Length, Power, Title, Viewer, max_ms }

// Why a scenario can't be run, in words for whoever wrote it.
pub data Refusal { message: Text }

pub Refusal is Shown {
  fn text(self) -> Text { @message }
}

// A title that has been checked.
pub data Film { name: Text, segment_ms: Length, segment_count: Size, encodings: List<Encoding> }

// A format that has been checked.
pub data Encoding {
  name: Text,
  codec: Text,
  height: Height,
  segment_bytes: List<ByteCount>,
  average_bytes: Int,
  source: Source?,
}

pub data Source { encoding: Size, cost: Power }

pub fn Film.length_ms(self) -> Int { @segment_count * @segment_ms }

pub fn can_play(device: Device, encoding: Encoding) -> Bool {
  claim if result {
    any codec in device.codecs { codec == encoding.codec }
  }

  claim if result { encoding.height <= device.max_height }

  encoding.height <= device.max_height and device.codecs.has(encoding.codec)
}

pub fn check_titles(titles: [Title]) -> List<Film> {
  if first_repeat(titles.map(title => title.name)) is some(name) {
    refuse("two titles are named \"{name}\"")
  }

  titles.map(check_title)
}

// Returns the position of each viewer's film.
pub fn check_viewers(viewers: [Viewer], films: [Film]) -> List<Size> {
  if first_repeat(viewers.map(viewer => viewer.name)) is some(name) {
    refuse("two viewers are named \"{name}\"")
  }

  viewers.map(viewer => check_viewer(viewer, films))
}

fn check_title(title: Title) -> Film {
  subject = "title \"{title.name}\""
  first = title.formats.first() else refuse("{subject} has no formats")
  segment_count = first.segment_bytes.size
  if segment_count == 0 { refuse("{subject} has no segments") }
  if segment_count > max_ms / title.segment_ms { refuse("{subject} is longer than {max_ms} ms") }
  if title.formats.any(format => format.segment_bytes.size != segment_count) {
    refuse("{subject} has formats with different numbers of segments")
  }

  if first_repeat(title.formats.map(format => format.name)) is some(name) {
    refuse("{subject} has two formats named \"{name}\"")
  }

  encodings = title.formats.map(format => Encoding {
    name: format.name,
    codec: format.codec,
    height: format.height,
    segment_bytes: format.segment_bytes,
    average_bytes: Int(format.segment_bytes.sum(bytes => i128(bytes)) / segment_count),
    source: find_source(title, format),
  })

  Film { name: title.name, segment_ms: title.segment_ms, segment_count, encodings }
}

fn find_source(title: Title, format: Format) -> Source? {
  recipe = try format.recipe
  encoding = title.formats.find_where(other => other.name == recipe.from and other.recipe is none)
    else refuse("title \"{title.name}\" has no stored format \"{recipe.from}\" to convert from")

  Source { encoding, cost: recipe.cost }
}

fn check_viewer(viewer: Viewer, films: [Film]) -> Size {
  subject = "viewer \"{viewer.name}\""
  film_id = films.find_where(film => film.name == viewer.title)
    else refuse("{subject} watches \"{viewer.title}\", which isn't a title")

  film = films[film_id]
  if not film.encodings.any(encoding => can_play(viewer.device, encoding)) {
    refuse("{subject} can't play any format of \"{film.name}\"")
  }

  // Such a player would stop downloading before it had enough to start.
  if viewer.device.start_ms > viewer.device.buffer_ms {
    refuse("{subject} has a start_ms above its buffer_ms")
  }

  for action in viewer.actions {
    if action.press is :seek(to_ms) and to_ms > film.length_ms() {
      refuse("{subject} seeks to {to_ms} ms, past the end of \"{film.name}\"")
    }
  }

  film_id
}

fn first_repeat(names: [Text]) -> Text? {
  var seen = Set<Text>()
  for name in names {
    if seen.has(name) { return name }
    seen.add(name)
  }

  none
}

fn refuse(take message: Text) -> never { fail Refusal { message } }
