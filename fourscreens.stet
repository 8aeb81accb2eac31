// Simulates video players that share one home server.

import json

import ./src/advice { Advice }
import ./src/catalog { Refusal }
import ./src/evening
import ./src/report { Report }
import ./src/rules
import ./src/scenario { Scenario }

// The same scenario always gives the same report.
pub fn run(scenario: Scenario) -> Report fails Refusal {
  claim terminates
  claim succeeds == rules.makes_sense(scenario)
  claim if succeeds { rules.hold(scenario, result) }

  Report.of(evening.run(scenario))
}

// Says which changes to the night would save some of its waiting. It runs the night once for each
// change that it tries.
pub fn advise(scenario: Scenario) -> Advice fails Refusal {
  claim terminates
  claim succeeds == rules.makes_sense(scenario)
  claim if succeeds { result.is_true(scenario) and result.is_in_order() }

  Advice.of(scenario)
}

// Runs a Scenario that's written as JSON, and returns its Report as JSON.
export fn run_json(scenario_json: [u8]) -> Text fails Refusal {
  json.encode(run(read_scenario(scenario_json)))
}

// Takes a Scenario that's written as JSON, and returns its Advice as JSON.
export fn advise_json(scenario_json: [u8]) -> Text fails Refusal {
  json.encode(advise(read_scenario(scenario_json)))
}

// An unknown field is refused, since a misspelled setting would otherwise silently take its
// default.
fn read_scenario(scenario_json: [u8]) -> Scenario {
  json.decode_strict<Scenario>(scenario_json) catch e { fail Refusal { message: "{e}" } }
}
