// Adds up a projection's days by calendar month.
import time { YearMonth }
import ./projection { Day }
import ./units { Charge }

// `left` is the charge at the end of the month's last projected day.
pub data Month { month: YearMonth, positions: Int, transmissions: Int, used: Int, left: Charge }

pub fn by_month(days: [Day]) -> List<Month> {
  // No day is lost or counted twice.
  claim result.sum(month => month.positions) == days.sum(day => day.positions)
  claim result.sum(month => month.transmissions) == days.sum(day => day.transmissions)
  claim result.sum(month => month.used) == days.sum(day => day.used)

  var months = List<Month>()
  for day in days {
    month = day.date.year_month()
    if months.is_empty() or months[months.size - 1].month != month {
      months.push(Month { month, positions: 0, transmissions: 0, used: 0, left: day.left })
    }

    edit current = months[months.size - 1]
    current.positions += day.positions
    current.transmissions += day.transmissions
    current.used += day.used
    current.left = day.left
  }

  months
}
