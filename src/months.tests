import ./helpers { hour, idle_collar, repeating }
import ./plan { Plan }
import ./projection { project }

test "the first and last months have only their projected days" {
  plan = Plan {
    ..idle_collar("2027-12-30"),
    daily_draw: 26,
    position: 1,
    batch_size: 5,
    schedules: [repeating(12 * hour)],
  }

  rows = by_month(project(plan))
    .map(row => "{row.month} {row.positions} {row.transmissions} {row.used} {row.left}")
  expect rows == ["2027-12 4 0 56 1144", "2028-01 62 13 868 276", "2028-02 4 1 56 220"]
}

expect by_month([]).is_empty()
