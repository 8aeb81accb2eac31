// Simulates video players that share one home server.

import ./src/catalog { Refusal }
import ./src/evening
import ./src/report { Report }
import ./src/scenario { Scenario }

// The same scenario always gives the same report.
pub fn run(scenario: Scenario) -> Report fails Refusal { Report.of(evening.run(scenario)) }
