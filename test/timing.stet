// Times calls for the scripts in this folder. They're scripts because time is simulated in a test.

import necks { Distance, Layer, Problem, Spot, min_margin }

// How many times as long as an easy call a hard one may take. The machine may be busy, so a call's
// time is the best of some runs, and the two calls may take several turns.
pub data Bound { max_slowdown: Int, runs: Int = 1, turns: Int = 1 }

// What the two calls returned, and whether the hard one kept to its bound.
pub data Comparison<T> { easy: T, hard: T, keeps_up: Bool }

pub fn compare<T: Owned>(
  name: Str,
  bound: Bound,
  easy: fn() -> T fails Problem,
  hard: fn() -> T fails Problem,
) -> Comparison<T> {
  var turn = 1
  loop {
    (easy_answer, easy_time) = timed(bound.runs, 0s, easy)
    allowed = easy_time * bound.max_slowdown
    (hard_answer, hard_time) = timed(bound.runs, allowed, hard)
    Console.print("{name}: {hard_time}, against {easy_time}")
    if hard_time <= allowed or turn == bound.turns {
      return Comparison { easy: easy_answer, hard: hard_answer, keeps_up: hard_time <= allowed }
    }

    turn += 1
  }
}

// Compares a wide margin of the card around the ink with a narrow one.
pub fn compare_margins(
  name: Str,
  bound: Bound,
  layers: [Layer],
  narrow: Distance,
  wide: Distance,
) -> Comparison<List<Spot>> {
  compare(
    name,
    bound,
    () => necks.check(layers, [min_margin("ink", "card", narrow)]),
    () => necks.check(layers, [min_margin("ink", "card", wide)]),
  )
}

// Whether the hard check kept up, and neither one found a spot.
pub fn passes_in_time(checks: Comparison<List<Spot>>) -> Bool {
  [spot, ..] = (checks.easy + checks.hard) else return checks.keeps_up
  Console.print("it should pass, but: {spot}")
  false
}

// Returns a call's answer and its best time. It doesn't run again after a time that's good enough.
fn timed<T: Owned>(
  runs: Int,
  good_enough: Duration,
  call: fn() -> T fails Problem,
) -> (T, Duration) {
  var run = 1, best: Duration = forever
  loop {
    start = Clock.monotonic()
    answer = call()
    best = min(best, Clock.monotonic() - start)
    if best <= good_enough or run == runs { return (answer, best) }
    run += 1
  }
}
