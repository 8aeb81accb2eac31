// Runs a scenario. Speeds only change when a stage ends or a player decides something, so the
// clock jumps straight from one such event to the next.

import ./catalog { check_titles, check_viewers }
import ./jobs { Stage, divide }
import ./player { Player, sooner }
import ./scenario { Length, Millis, Scenario, Server }

pub type Evening {
  server: Server,
  pub readonly players: List<Player>,
  pub readonly now: Millis = 0,
}

pub fn run(scenario: Scenario) -> Evening {
  var evening = Evening(scenario)
  while evening.now < scenario.until_ms {
    if not evening.step(scenario.until_ms - evening.now) { break }
  }

  evening
}

fn Evening.new(scenario: Scenario) -> Evening {
  checked = check_titles(scenario.titles)
  film_ids = check_viewers(scenario.viewers, checked)
  films = checked.map(film => Frozen.of(film))
  players = List.filled_by(film_ids.size, i => Player(scenario.viewers[i], films[film_ids[i]]))
  Evening { server: scenario.server, players }
}

// Runs until the next event, or for `limit_ms` if that's sooner. Returns false if no event is left.
fn Evening.step(edit self, limit_ms: Length) -> Bool {
  for edit player in @players { player.react(@now) }

  plan = @plan()
  shares = divide(@server, plan.stages)

  var until_event: Int? = none
  for player in @players {
    until_event = sooner(until_event, player.ms_until_decision(@now))
  }

  for i, stage in plan.stages { until_event = sooner(until_event, stage.ms_left(shares[i])) }
  ms = min(until_event else return false, limit_ms)

  for i, edit player in @players {
    player.advance(@now, ms, plan.awaited[i].map(at => shares[at]))
  }

  @now += ms
  true
}

// What the server has to work on now.
type Plan {
  stages: List<Stage> = [],
  awaited: List<Size?> = [],  // For each player, the stage that its download is waiting for.
}

fn Evening.plan(self) -> Plan {
  var plan = Plan {}
  for player in @players {
    if player.download is some(download) {
      plan.awaited.push(plan.stages.size)
      plan.stages.push(download.job.stage() else panic("a download that's done has arrived"))
    } else {
      plan.awaited.push(none)
    }
  }

  plan
}
