import ./fixtures { held, on, span, with_quiet_days }

fn in_2027(opening: [Held], days: [Day]) -> Statement {
  replay(span("2027-01-01", "2027-12-31"), opening, with_quiet_days("2027-01-01", days))
}

fn story(statement: Statement) -> List<Text> {
  statement.lines.map(line => {
    term = line.term else panic("these tests borrow nothing")
    "{line.date} {line.kind.name} {line.minutes} of {term.earned_on}"
  })
}

test "leave is spent by expiry, then by age, and leave that never expires goes last" {
  opening = [
    held(10, "2020-01-01", none),
    held(10, "2026-02-01", "2027-06-30"),
    held(10, "2026-01-01", "2027-06-30"),
    held(0, "2026-03-01", "2027-02-01"),
  ]

  grant = Grant { minutes: 10, expires: on("2027-03-31") }
  expect story(in_2027(opening, [Day { date: on("2027-01-04"), grant, vacation: 35 }])) == [
    "2027-01-04 earned 10 of 2027-01-04",
    "2027-01-04 used 10 of 2027-01-04",
    "2027-01-04 used 10 of 2026-01-01",
    "2027-01-04 used 10 of 2026-02-01",
    "2027-01-04 used 5 of 2020-01-01",
  ]
}

test "leave can be used on its last day, and not on the next" {
  days = [
    Day { date: on("2027-03-31"), vacation: 30 },
    Day { date: on("2027-04-01"), vacation: 30 },
  ]
  result = in_2027([held(100, "2026-01-01", "2027-03-31")], days)
  expect story(result)
    == ["2027-03-31 used 30 of 2026-01-01", "2027-03-31 expired 70 of 2026-01-01"]
  expect result.shortfalls == [Shortfall { date: on("2027-04-01"), minutes: 30 }]
}

test "leave expires on a quiet day too" {
  result =
    in_2027([held(100, "2026-01-01", "2027-03-31")], [Day { date: on("2027-05-01"), vacation: 1 }])
  expect story(result) == ["2027-03-31 expired 100 of 2026-01-01"]
}

test "a shortfall isn't taken out of later leave" {
  days = [
    Day { date: on("2027-01-04"), vacation: 30 },
    Day { date: on("2027-01-31"), grant: Grant { minutes: 50, expires: none } },
  ]

  result = in_2027([held(10, "2026-01-01", none)], days)
  expect result.totals == Totals { opening: 10, earned: 50, used: 10, remaining: 50 }
  expect result.shortfalls.map(shortfall => shortfall.minutes) == [20]
}

test "the carry-over limit applies after expiry, and keeps what lasts longest" {
  opening = [
    held(40, "2024-01-01", none),
    held(40, "2025-01-01", "2027-12-31"),
    held(40, "2026-01-01", "2028-12-31"),
  ]

  result = in_2027(opening, [Day { date: on("2027-12-31"), carry_over_limit: 50 }])
  expect story(result)
    == ["2027-12-31 expired 40 of 2025-01-01", "2027-12-31 forfeited 30 of 2026-01-01"]
  expect result.totals == Totals { opening: 120, expired: 70, remaining: 50 }
}

type Few = Int where 0 <= it <= 4

// By Hall's theorem, some way of sharing out the leave covers every day exactly when each set of
// days needs no more than the leave that any of them could use. This doesn't mention an order.
test "no other way of spending would cover vacations that this one doesn't" (
  plan: [(Few, Few, Few); 6],
) {
  dates = on("2027-01-01").through(on("2027-01-10"))
  var days = List<Day>()
  for at, (minutes, lasts, vacation) in plan {
    grant: Grant? = if minutes > 0 { Grant { minutes, expires: dates[at + lasts] } } else { none }
    days.push(Day { date: dates[at], grant, vacation })
  }

  var can_cover = true
  for set in 0..64 {
    chosen = days.filter(day => (set >> (day.date.day - 1)) % 2 == 1)
    usable = days.filter(
      source => chosen.any(
        day => source.date <= day.date <= (source.grant?.expires else source.date)
      )
    )
    if chosen.sum(day => day.vacation) > usable.sum(day => day.grant?.minutes else 0) {
      can_cover = false
    }
  }

  expect in_2027([], days).shortfalls.is_empty() == can_cover
}
