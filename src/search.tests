import ./sample { Plan }

const usual = Request {
  min_period: 0.5,
  max_period: none,
  period_count: 1500,
  min_duration: 1.0,
  max_duration: 8.0,
  drift_window: 3.0,
  top: 5,
}

fn top_candidate(plan: Plan, request: Request = usual) -> Candidate {
  grid = Grid {
    min_period: 0.5,
    max_period: 15.0,
    count: 1500,
    min_duration: 1.5,
    max_duration: 5.0,
  }

  best_candidates(plan.observe(), grid, request)[0]
}

test "removing the drift doesn't make a transit shallower" {
  plan = Plan { readings: 4000, nights: 30, period: 1.3, duration: 3.0, seed: each(1..=3) }
  steady = top_candidate(Plan { ..plan, drift: 0.0 }, Request { ..usual, drift_window: none })
  expect top_candidate(plan).depth.is_near(steady.depth, 0.0003)
}
