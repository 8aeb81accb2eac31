// Runs a scenario. Speeds only change when a stage ends or a player decides something, so the
// clock jumps straight from one such event to the next.

import ./catalog { Film, check_titles, check_viewers, has_distinct_names, has_film }
import ./conversions { Conversions, Piece }
import ./downloads { Service }
import ./events { sooner }
import ./jobs { Resource, Share, capacity, divide }
import ./plan { Awaited, Plan, rate_at, to_conversions, to_downloads }
import ./player { Player }
import ./rules { can_watch, makes_sense }
import ./scenario { Length, Millis, Scenario, Server }

pub type Evening {
  pub readonly scenario: ProofOnly<Scenario>,
  server: Server,
  pub readonly films: List<Frozen<Film>>,
  pub readonly players: List<Player>,
  pub readonly conversions: Conversions,
  pub readonly now: Millis = 0,
}
  // It runs the scenario that it was given.
  claim @server == @scenario.server
  claim @films.size == @scenario.titles.size
  claim every i, film in @films { film.is_from(@scenario.titles[i]) }
  claim @players.size == @scenario.viewers.size
  claim every i, player in @players {
    player.viewer == @scenario.viewers[i]
      and player.film_id < @films.size
      and player.film == @films[player.film_id]
      and player.film.name == player.viewer.title
      and player.chooser.cap == @server.cap_for(player.viewer)
  }
  claim has_distinct_names(@scenario.titles)
  claim every player in @players { player.clock_ms == @now }
  claim every method { @scenario == old @scenario }

  // A segment is converted in full before any of it is read or sent.
  claim @conversions.follow_recipes(@films) and @conversions.none_finished_after(@now)
  claim every player in @players { player.has_waited_for(@conversions) }

  // The server has never done more than it had time for.
  claim every resource: Resource {
    @conversions.used(resource) + used_by(@players, resource) <= capacity(@server, resource) * @now
  }

pub fn run(scenario: Scenario) -> Evening {
  claim succeeds == makes_sense(scenario)
  claim if succeeds { result.scenario == scenario and result.is_over() }

  var evening = Evening(scenario)
  while evening.now < scenario.until_ms {
    invariant evening.scenario == scenario and evening.now <= scenario.until_ms
    decreases scenario.until_ms - evening.now

    if not evening.step(scenario.until_ms - evening.now) { break }
  }

  evening
}

fn Evening.new(scenario: Scenario) -> Evening {
  claim succeeds == makes_sense(scenario)

  checked = check_titles(scenario.titles)

  // Checking a viewer against the films is the same as checking them against the titles.
  prove every viewer in scenario.viewers {
    has_film(viewer, checked)
      == any title in scenario.titles { title.name == viewer.title and can_watch(viewer, title) }
  }

  film_ids = check_viewers(scenario.viewers, checked)
  films = checked.map(film => Frozen.of(film))
  players = List.filled_by(film_ids.size, i => {
    viewer = scenario.viewers[i]
    Player(viewer, film_ids[i], films[film_ids[i]], scenario.server.cap_for(viewer))
  })

  Evening {
    scenario: proof_only(scenario),
    server: scenario.server,
    films,
    players,
    conversions: Conversions(),
  }
}

// Runs until the next event, or for `limit_ms` if that's sooner. Returns false if no event is left.
fn Evening.step(edit self, limit_ms: Length) -> Bool {
  claim if result {
    old @now < @now <= old @now + limit_ms
  } else {
    @now == old @now and every player in @players { player.is_idle() }
  }

  for edit player in @players {
    // Deciding takes no work from the server.
    invariant every resource: Resource {
      used_by(@players, resource) == used_by(old @players, resource)
    }

    player.react(@now, @conversions)
  }

  plan = @plan()
  shares = divide(@server, plan.stages)

  // Some job can always go on, so a night doesn't end while anyone has a download.
  prove if plan.stages.size > 0 { shares[0].rate > 0 }

  // Each share goes to one job, so the server isn't overdrawn.
  prove every resource: Resource {
    plan.handed_out(shares, resource) <= capacity(@server, resource)
  }

  ms: Length = min(@ms_until_event(plan, shares) else return false, limit_ms)
  advance_conversions(edit @conversions, plan, shares, @now, ms, @films)
  advance_players(edit @players, plan, shares, @now, ms, @conversions)
  @now += ms
  true
}

fn advance_conversions(
  edit conversions: Conversions,
  plan: Plan,
  shares: [Share],
  now: Millis,
  ms: Length,
  films: [Frozen<Film>],
) {
  proved require fits(shares, plan) and runs_what_is_next(plan, conversions)
  proved require conversions.follow_recipes(films) and conversions.none_finished_after(now)
  claim conversions.keeps_finished(old conversions) and conversions.follow_recipes(films)
  claim conversions.none_finished_after(now + ms)
  claim every resource: Resource {
    conversions.used(resource)
      <= (old conversions).used(resource) + to_conversions(plan.conversions, shares, resource) * ms
  }

  for piece, slot in plan.conversions {
    invariant conversions.keeps_finished(old conversions) and conversions.follow_recipes(films)
    invariant conversions.none_finished_after(now + ms)
    invariant every other: Piece {
      if _rest.has(other) {
        conversions.by_piece.get(other) == (old conversions).by_piece.get(other)
      }
    }

    invariant every resource: Resource {
      conversions.used(resource)
          + _rest.entry_list().sum(entry => rate_at(entry.value, shares, resource)) * ms
        <= (old conversions).used(resource)
          + to_conversions(plan.conversions, shares, resource) * ms
    }

    conversions.advance(piece, shares[slot], now, ms)
  }
}

fn advance_players(
  edit players: List<Player>,
  plan: Plan,
  shares: [Share],
  now: Millis,
  ms: Length,
  conversions: Conversions,
) {
  proved require plan.awaited.size == players.size
  proved require every i, player in players {
    player.clock_ms == now
      and player.has_no_action_before(now + ms)
      and player.has_something_to_do()
      and player.has_waited_for(conversions)
      and player.may_get(service(plan.awaited[i], shares), conversions)
      and player.can_use(service(plan.awaited[i], shares))
  }

  claim players.size == (old players).size
  claim every i, player in players {
    player.is_same_viewing_as((old players)[i])
      and player.clock_ms == now + ms
      and player.has_waited_for(conversions)
  }

  claim every resource: Resource {
    used_by(players, resource)
      <= used_by(old players, resource) + to_downloads(plan.awaited, shares, resource) * ms
  }

  for i, edit player in players {
    invariant every resource: Resource {
      used_by(players, resource)
        <= used_by(old players, resource) + to_downloads(plan.awaited[..i], shares, resource) * ms
    }

    player.advance(now, ms, service(plan.awaited[i], shares))
  }
}

fn service(awaited: Awaited?, shares: [Share]) -> Service? {
  Awaited { slot, is_converting } = try awaited
  Service { share: try shares.get(slot), is_converting }
}

fn Evening.ms_until_event(self, plan: Plan, shares: [Share]) -> Int? {
  claim if result is none {
    (every player in @players { player.awaits_only_its_download() })
      and every i in 0..plan.stages.size { shares.get(i)?.rate == 0 }
  }

  claim every player in @players {
    every ms: Length {
      if ms <= (result else ms) { player.has_no_action_before(@now + ms) }
    }
  }

  var until_event: Int? = none
  for player in @players {
    until_event = sooner(until_event, player.ms_until_decision(@now))
  }

  for i, stage in plan.stages { until_event = sooner(until_event, stage.ms_left(shares[i])) }
  until_event
}

// Lists the jobs that the players need now. A conversion that nobody needs any more is left out,
// and so rests until somebody does.
fn Evening.plan(edit self) -> Plan {
  claim result.awaited.size == @players.size
  claim every i, player in @players { serves(result, result.awaited[i], player, @conversions) }
  claim runs_what_is_next(result, @conversions)

  var plan = Plan()
  for at, player in @players {
    // The plan serves the players so far.
    invariant plan.awaited.size == at
    invariant every i in 0..at { serves(plan, plan.awaited[i], @players[i], @conversions) }
    invariant runs_what_is_next(plan, @conversions)

    // Planning may start conversions, but it works on none.
    invariant @conversions.keeps(old @conversions) and @conversions.none_finished_after(@now)
    invariant @conversions.follow_recipes(@films)
    invariant every resource: Resource {
      @conversions.used(resource) == (old @conversions).used(resource)
    }

    add_needs(edit plan, edit @conversions, player, @server.convert_ahead, @now)
  }

  plan
}

// Adds what the player's download waits for, which is its segment's conversion or else its own job.
// Once it has a job of its own, it also drives a conversion ahead of it.
fn add_needs(
  edit plan: Plan,
  edit conversions: Conversions,
  player: Player,
  convert_ahead: Size,
  now: Millis,
) {
  proved require runs_what_is_next(plan, conversions)
  claim runs_what_is_next(plan, conversions)
  claim plan.extends(old plan) and plan.awaited.size == (old plan).awaited.size + 1
  claim serves(plan, plan.awaited[plan.awaited.size - 1], player, conversions)
  claim conversions.keeps(old conversions)
    and conversions.adds_only_recipes_to(old conversions, player.film_id, player.film)
  claim every resource: Resource {
    conversions.used(resource) == (old conversions).used(resource)
  }

  download = player.download else return plan.await_nothing()
  piece = player.piece(download)
  if conversions.need(piece, player.film, now) is some(stage) {
    return plan.await_conversion(piece, stage)
  }

  plan.await_download(download.job.stage() else panic("a download that's done has arrived"))
  if conversions.need_ahead(piece, convert_ahead, player.film, now) is some((next, stage)) {
    _ = plan.add_conversion(next, stage)
  }
}

// The rest of this file defines the terms that its claims use.

// A run only ends before `until_ms` if nobody is playing, and nobody has anything left to press.
pub spec fn Evening.is_over(self) -> Bool {
  @now == @scenario.until_ms
    or (@now < @scenario.until_ms and every player in @players { player.is_idle() })
}

spec fn fits(shares: [Share], plan: Plan) -> Bool {
  shares.size == plan.stages.size
    and every slot, share in shares { share.resource == plan.stages[slot].resource }
}

pub spec fn used_by(players: [Player], resource: Resource) -> Int {
  players.sum(player => player.used(resource))
}

// A player whose segment isn't on the disk has no job of its own. It waits for the one slot that
// the segment's conversion has, as does everyone else who needs that.
spec fn serves(plan: Plan, awaited: Awaited?, player: Player, conversions: Conversions) -> Bool {
  download = player.download else return awaited is none
  Awaited { slot, is_converting } = awaited else return false
  piece = Piece { film: player.film_id, encoding: download.encoding, segment: download.segment }
  if is_converting {
    return player.film.is_converted(download.encoding, download.segment)
      and plan.conversions.get(piece) == slot
  }

  conversions.is_on_disk(piece, player.film)
    and slot < plan.stages.size
    and download.job.stage() == plan.stages[slot]
}

// Says that each conversion in the plan is unfinished, and that its slot holds the stage that it's
// at.
spec fn runs_what_is_next(plan: Plan, conversions: Conversions) -> Bool {
  every piece, slot in plan.conversions {
    slot < plan.stages.size
      and conversions.by_piece.get(piece) is some(conversion)
      and conversion.job.stage() == plan.stages[slot]
  }
}
