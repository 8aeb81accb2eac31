// A slow, plain simulator that follows README.md and NOTES.md one millisecond at a time, and shares
// no code with the library. The two have to agree on what each screen does in every millisecond,
// and on every field of the report.

import /fourscreens { run }
import /src/jobs { Resource }
import /src/pauses { Delay, Delays, Reason }
import /src/report {
  Conversion, Outcome, Pause, QualityChange, Report, Request, Showing, ViewerReport,
}
import /src/scenario { Button, Format, Scenario, Title, Viewer }
import /src/waste { Tally, Work }
import ./nights { random_night, restless_night }

type Frame = blank | picture(Int, Text) | frozen(Int, Reason)

// A download or a conversion.
type Task {
  title: Text,
  format: Format,
  segment: Int,
  steps: List<Step>,
  started_ms: Int,
  finished_ms: Int? = none,
  spent: List<Place> = [],  // For a download, where it was in each millisecond.
  converting_ms: Int = 0,
  hidden_limit_ms: Int = 0,
  ran_at_ms: List<Int> = [],  // Each millisecond in which it was worked on.
  was_shown: Bool = false,
}

// Work is counted in fractions this small. A made-up night has at most 8 tasks at a time, and every
// number up to 8 divides it, so nothing is rounded.
const fraction = 840
const byte = 1000 * fraction

type Step { resource: Resource, needed: Int, done: Int = 0 }

// A resource, and how many tasks were using it.
type Place { resource: Resource, jobs: Size, is_hidden: Bool }

type Screen {
  viewer: Viewer,
  title: Title,
  max_away_height: Int,
  is_on: Bool = false,
  is_held: Bool = false,
  reason: Reason? = none,
  position: Int = 0,
  buffer: List<Int> = [],  // These and the next three are positions in the model's tasks.
  download: Int? = none,
  requests: List<Int> = [],
  arrivals: List<Int> = [],
  frames: List<Frame> = [],
  // By each pause's start, where its downloads spent their time.
  blame: Map<Int, List<Place>> = Map(),
}

// By title, format and segment, the position of each conversion in the tasks.
type Conversions = Map<(Text, Text, Int), Int>

type Model {
  scenario: Scenario,
  screens: List<Screen>,
  tasks: List<Task> = [],
  conversions: Conversions = Map(),
  busy_until_ms: Int = 0,
}

fn Task.step(self) -> Int? { @steps.find_where(step => step.done < step.needed) }

fn Screen.count(self) -> Int { @title.formats[0].segment_bytes.size }

fn Screen.next(self) -> Int { @position / @title.segment_ms + @buffer.size }

fn Screen.buffered(self) -> Int { max(@next() * @title.segment_ms - @position, 0) }

fn Screen.press(edit self, button: Button, edit tasks: List<Task>) {
  match button {
    :play => {
      if not @is_on { @reason = :start }
      (@is_on, @is_held) = (true, false)
    }
    :hold => @is_held = true
    :stop => (@is_on, @buffer, @download) = (false, [], none)
    :seek(to) => {
      target = to / @title.segment_ms
      is_near = @position / @title.segment_ms <= target <= @next()
      @buffer.retain(id => is_near and tasks[id].segment >= target)
      if not is_near { @download = none }
      if @download is some(id) and tasks[id].segment == target {
        tasks[id].hidden_limit_ms = 0
        for edit place in tasks[id].spent { place.is_hidden = false }
      }

      (@position, @reason) = (to, :seek)
    }
  }
}

fn average(format: Format) -> Int {
  format.segment_bytes.sum(b => Int(b)) / format.segment_bytes.size
}

fn best_first(formats: [Format]) -> List<Format> {
  formats.sorted_by(f => (-f.height, f.recipe is not none, -average(f)))
}

// Returns the recent downloads' bytes, and the time that counts when `format` is judged.
fn Screen.speed(self, format: Format, tasks: [Task]) -> (Int, Int) {
  recent = @arrivals.last_items(3).map(id => tasks[id])
  bytes = recent.sum(task => Int(task.format.segment_bytes[task.segment]))
  is_like_stored =
    format.recipe is none or (format.recipe is some(recipe) and @next() < recipe.ready_segments)
  ms = recent.sum(task => task.spent.size - if is_like_stored { task.converting_ms } else { 0 })
  (bytes, ms)
}

fn Screen.pick(self, tasks: [Task]) -> Format {
  device = @viewer.device
  playable =
    @title.formats.filter(f => device.codecs.has(f.codec) and f.height <= device.max_height)
  options = playable.filter(f => @viewer.is_at_home or not 0 < @max_away_height < f.height)
  if options.is_empty() { return playable.sorted_by(f => (f.height, average(f)))[0] }

  for format in best_first(options) {
    (bytes, ms) = @speed(format, tasks)
    if bytes > 0 and 5 * average(format) * ms <= 4 * bytes * @title.segment_ms { return format }
  }

  options.sorted_by(f => average(f))[0]
}

fn Screen.is_worse(self, format: Format, other: Format) -> Bool {
  best_first(@title.formats).filter(f => f == format or f == other)[0] != format
}

fn Screen.next_format(self, now: Int, tasks: [Task]) -> Format {
  pick = @pick(tasks)
  last = tasks[@requests.last() else return pick].format
  if @is_worse(pick, last) {
    (bytes, ms) = @speed(last, tasks)
    spare_half_ms = 2 * @buffered() - @viewer.device.buffer_ms
    if spare_half_ms * bytes >= 2 * average(last) * ms { return last }
    return pick
  }

  for i in 1..@requests.size {
    request = tasks[@requests[i]]
    was_step_down = @is_worse(request.format, tasks[@requests[i - 1]].format)
    if was_step_down and now < request.started_ms + @viewer.device.settle_ms { return last }
  }

  pick
}

fn Screen.hidden_limit_ms(self, format: Format, tasks: [Task], conversions: Conversions) -> Int {
  if @buffer.is_empty() and @reason is some(:start | :seek) { return 0 }
  conversion = tasks[conversions.get((@title.name, format.name, @next())) else return 0]
  before = tasks[@arrivals[@arrivals.size - 1]]
  if conversion.ran_at_ms.all(ms => ms < before.started_ms) { return 0 }
  limits = [conversion.ran_at_ms.size, before.spent.size - before.converting_ms, @title.segment_ms]
  limits.sorted()[0]
}

fn Screen.decide(edit self, now: Int, edit tasks: List<Task>, conversions: Conversions) {
  for action in copy @viewer.actions {
    if action.at_ms == now { @press(action.press, edit tasks) }
  }

  if @position == @count() * @title.segment_ms { @is_on = false }
  if not @is_on { return }

  if @buffer.is_empty() { @reason = @reason else :stall }
  if @buffered() >= @viewer.device.start_ms or @next() == @count() { @reason = none }
  if @download is none and @next() < @count() and @buffered() < @viewer.device.buffer_ms {
    format = @next_format(now, tasks)
    needed = byte * format.segment_bytes[@next()]
    var steps: List<Step> = [Step { resource: :disk, needed }]
    if not @viewer.is_at_home { steps.push(Step { resource: :upload, needed }) }
    hidden_limit_ms = @hidden_limit_ms(format, tasks, conversions)
    @download = tasks.size
    @requests.push(tasks.size)
    tasks.push(Task {
      title: @title.name,
      format,
      segment: @next(),
      steps,
      started_ms: now,
      hidden_limit_ms,
    })
  }
}

// Returns the segment's conversion, if it needs one that isn't finished.
fn Model.unfinished(edit self, title: Title, format: Format, segment: Int, now: Int) -> Int? {
  recipe = try format.recipe
  if segment < recipe.ready_segments { return none }
  id = copy @conversions.get_or_insert((title.name, format.name, segment), @tasks.size)
  if id == @tasks.size {
    source = title.formats.filter(other => other.name == recipe.from)[0]
    steps: List<Step> = [
      Step { resource: :disk, needed: byte * source.segment_bytes[segment] },
      Step { resource: :conversion, needed: fraction * recipe.cost * title.segment_ms },
      Step { resource: :disk, needed: byte * format.segment_bytes[segment] },
    ]

    @tasks.push(Task { title: title.name, format, segment, steps, started_ms: now })
  }

  if @tasks[id].step() is none { none } else { id }
}

fn Model.step_of(self, id: Int) -> edit Step {
  @tasks[id].steps[@tasks[id].step() else panic("done")]
}

// Adds the tasks that a screen keeps running, and returns the one that it's waiting for.
fn Model.demand(edit self, screen: Screen, now: Int, edit running: List<Int>) -> Int? {
  download = try screen.download
  task = @tasks[download]
  awaited = @unfinished(screen.title, task.format, task.segment, now) else download
  running.push_unique(awaited)
  if awaited != download { return awaited }

  for segment in task.segment + 1..screen.count() {
    if segment > task.segment + @scenario.server.convert_ahead { break }
    running.push_unique(@unfinished(screen.title, task.format, segment, now) else continue)
    break
  }

  awaited
}

fn Model.draw(edit self, i: Int, now: Int, awaited: Int?, groups: [List<Int>]) {
  edit screen = @screens[i]
  frame: Frame = if not screen.is_on or screen.is_held {
    :blank
  } else if screen.reason is some(reason) {
    :frozen(screen.position, reason)
  } else {
    :picture(screen.position, @tasks[screen.buffer[0]].format.name)
  }

  if frame is :picture(_, _) {
    @tasks[screen.buffer[0]].was_shown = true
    @busy_until_ms = now + 1
    screen.position += 1
    if screen.position % screen.title.segment_ms == 0 { _ = screen.buffer.remove(0) }
  }

  if screen.download is some(id) and awaited is some(other) {
    resource = @tasks[other].steps[@tasks[other].step() else panic("done")].resource
    task = @tasks[id]
    is_hidden = other == id
      and task.converting_ms > 0
      and task.spent[task.converting_ms..].count(each => each.resource == resource)
        < task.hidden_limit_ms
    place = Place { resource, jobs: groups[Int(resource)].size, is_hidden }
    if frame is :frozen(_, _) {
      if screen.frames.last() != frame { screen.blame[now] = @tasks[id].spent }
      screen.blame[screen.blame.keys()[screen.blame.size - 1]].push(place)
    }

    @tasks[id].spent.push(place)
    if other != id { @tasks[id].converting_ms += 1 }
  }

  screen.frames.push(frame)
}

fn Model.tick(edit self, now: Int) {
  for edit screen in @screens { screen.decide(now, edit @tasks, @conversions) }

  var running = List<Int>()
  var awaited = List<Int?>()
  for i in 0..@screens.size { awaited.push(@demand(@screens[i], now, edit running)) }

  groups = Resource.all.map(resource => running.filter(id => @step_of(id).resource == resource))
  for i in 0..@screens.size { @draw(i, now, awaited[i], groups) }

  server = @scenario.server
  for r, speed in [
    server.disk_bytes_per_second,
    server.conversion_power,
    server.upload_bytes_per_second,
  ] {
    for id in groups[r] {
      edit step = @step_of(id)
      share = fraction * speed / groups[r].size
      step.done = min(step.done + share, step.needed)
      @tasks[id].ran_at_ms.push(now)
      if @tasks[id].step() is none { @tasks[id].finished_ms = now + 1 }
      @busy_until_ms = now + 1
    }
  }

  for edit screen in @screens {
    id = screen.download else continue
    if @tasks[id].step() is not none { continue }
    screen.buffer.push(id)
    screen.arrivals.push(id)
    screen.download = none
  }
}

fn work_of(tasks: [Task]) -> Work {
  steps = tasks.flat_map(task => task.steps)
  Work {
    disk_bytes: steps.sum(step => if step.resource is :disk { step.done / byte } else { 0 }),
    conversion_work: steps.sum(step => if step.resource is :conversion {
      step.done / fraction
    } else {
      0
    }),
    upload_bytes: steps.sum(step => if step.resource is :upload { step.done / byte } else { 0 }),
  }
}

fn tally(tasks: [Task]) -> Tally {
  Tally { total: work_of(tasks), wasted: work_of(tasks.filter(task => not task.was_shown)) }
}

fn delay_at(resource: Resource, spent: [Place]) -> Delay {
  places = spent.filter(place => place.resource == resource)
  Delay {
    ms: places.size,
    most_jobs: places.map(place => place.jobs).max() else 0,
    hidden_ms: places.count(place => place.is_hidden),
  }
}

fn Screen.pauses(self) -> List<Pause> {
  @blame.map((at_ms, spent) => {
    frame = @frames[at_ms]
    :frozen(position_ms, reason) = frame else panic("a pause begins with a frozen frame")
    Pause {
      at_ms,
      duration_ms: @frames[at_ms..].find_where(next => next != frame) else (@frames.size - at_ms),
      position_ms,
      reason,
      bottleneck: Resource.all.sorted_by(
        resource => -spent.count(place => place.resource == resource and not place.is_hidden)
      )[0],
      delays: Delays {
        disk: delay_at(:disk, spent),
        conversion: delay_at(:conversion, spent),
        upload: delay_at(:upload, spent),
      },
    }
  })
}

fn Screen.quality_changes(self) -> List<QualityChange> {
  var changes = List<QualityChange>(), last: Text? = none
  for at_ms, frame in @frames {
    :picture(position_ms, to) = frame else continue
    if last is some(from) and from != to {
      changes.push(QualityChange { at_ms, position_ms, from, to })
    }

    last = to
  }

  changes
}

// A showing is broken by the end of its segment, a gap in the picture, or a seek to anywhere.
fn Screen.showings(self) -> List<Showing> {
  var showings = List<Showing>()
  for at_ms, frame in @frames {
    :picture(position_ms, format) = frame else continue
    has_sought = @viewer.actions.any(action => action.at_ms == at_ms and action.press is :seek(_))
    if position_ms % @title.segment_ms == 0
        or has_sought
        or @frames[at_ms - 1] is not :picture(_, _) {
      segment = position_ms / @title.segment_ms
      showings.push(Showing { at_ms, duration_ms: 0, position_ms, segment, format })
    }

    showings[showings.size - 1].duration_ms += 1
  }

  showings
}

fn Screen.outcome(self) -> Outcome {
  if @position == @count() * @title.segment_ms { return :finished }
  if not @is_on { :stopped } else if @is_held { :on_hold } else { :watching }
}

fn Screen.report(self, tasks: [Task]) -> ViewerReport {
  ViewerReport {
    name: @viewer.name,
    outcome: @outcome(),
    pauses: @pauses(),
    quality_changes: @quality_changes(),
    work: tally(@requests.map(id => tasks[id])),
    requests: @requests.map(id => Request {
      at_ms: tasks[id].started_ms,
      duration_ms: tasks[id].spent.size,
      segment: tasks[id].segment,
      format: tasks[id].format.name,
      has_arrived: @arrivals.has(id),
      was_shown: tasks[id].was_shown,
    }),
    showings: @showings(),
  }
}

fn Model.report(self) -> Report {
  var tasks = copy @tasks
  for (title, format, segment), id in @conversions {
    tasks[id].was_shown = @tasks.any(task => {
      task.was_shown
        and task.title == title
        and task.format.name == format
        and task.segment == segment
    })
  }

  presses = @scenario.viewers.flat_map(viewer => viewer.actions.map(action => Int(action.at_ms)))
  Report {
    ended_ms: min(max(@busy_until_ms, presses.max() else 0), @scenario.until_ms),
    viewers: @screens.map(screen => screen.report(tasks)),
    conversions: @conversions.map(((title, format, segment), id) => Conversion {
      title,
      format,
      segment,
      started_ms: tasks[id].started_ms,
      finished_ms: tasks[id].finished_ms,
      was_shown: tasks[id].was_shown,
    }),
    work: tally(tasks),
  }
}

fn ViewerReport.frames(self, until_ms: Int) -> List<Frame> {
  var frames = List.filled(until_ms, Frame.blank)
  for each in @showings {
    for ms in 0..each.duration_ms {
      frames[each.at_ms + ms] = :picture(each.position_ms + ms, each.format)
    }
  }

  for each in @pauses {
    for ms in 0..each.duration_ms {
      frames[each.at_ms + ms] = :frozen(each.position_ms, each.reason)
    }
  }

  frames
}

fn expect_agreement(scenario: Scenario) {
  report = run(scenario)
  var model = Model {
    scenario,
    screens: scenario.viewers.map(viewer => {
      title = scenario.titles.filter(each => each.name == viewer.title)[0]
      Screen { viewer, title, max_away_height: scenario.server.max_away_height }
    }),
  }

  // The model goes on a little longer, to show that the library didn't end too soon.
  until_ms = min(report.ended_ms + 20, scenario.until_ms)
  for now in 0..until_ms { model.tick(now) }

  for i, seen in report.viewers { expect seen.frames(until_ms) == model.screens[i].frames }
  expect report == model.report()
}

test "the library agrees with the model" (seed: u64) { expect_agreement(random_night(seed)) }

test "they agree when viewers are restless" (seed: u64) { expect_agreement(restless_night(seed)) }
