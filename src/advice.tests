import ./changes { Raise }
import ./score { Score }

// Returns which of the raises that save these amounts is kept.
fn kept(savings: [Int]) -> Int? {
  scores = Scores { night: Score { waited_ms: 0, stalls: 0, average_height: 0 }, viewers: [] }
  tried = List.filled_by(savings.size, i => {
    Remedy { change: :raise(Raise { resource: :disk, to: i + 1 }), scores, saved_ms: savings[i] }
  })

  tried.find(try first_near_the_best(tried))
}

test "nine tenths of the best saving is enough, with no rounding" {
  expect kept([1, 899, 900, 1000]) == 2
  expect kept([1, 899, 900, 1001]) == 3
}

test "the best raise needn't be the largest" {
  expect kept([-50, 100, 95, -500]) == 1
  expect kept([89, 10, 100, 20]) == 2
}

test "no raise is kept if there's none to try, or each adds to the waiting" {
  expect kept([]) is none and kept([-10, -9, -20]) is none
}
