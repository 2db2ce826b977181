import ../helpers { date, hour, idle_collar, period, repeating }
import ../units { one_mah }

test "what's spare on the needed date is rounded down, and a shortfall up" {
  line = each(
    (0, "safe with 0.0 mAh to spare"),
    (one_mah - 1, "safe with 0.9 mAh to spare"),
    (-1, "short by 0.1 mAh"),
    (-one_mah, "short by 1.0 mAh"),
  )

  verdict = Verdict { date: date("2027-03-01"), spare: line.0, remedies: [] }
  expect report(idle_collar("2027-03-01"), verdict).lines()[0]
    == "Needed date: 2027-03-01, {line.1}"
}

test "a schedule's name in a row or a note can't control the terminal" {
  study = repeating(hour, season: period("2027-03-11", "2027-03-11"))
  plan = Plan { ..idle_collar("2027-03-01"), schedules: [Schedule { ..study, name: "a\u{1b}[2J" }] }
  verdict = Verdict { date: date("2027-03-10"), spare: 0, remedies: [] }
  expect not notes(plan, verdict)[0].contains("\u{1b}")
  expect not subject_text(plan, :schedule(0)).contains("\u{1b}")
}
