// Round numbers and dates to mark a chart's axes with.
import time { Date }

// About five evenly spaced whole millimeters, which reach from below `low` to above `high`.
pub fn size_ticks(low: F64, high: F64) -> List<Int> {
  step = [1, 2, 5, 10, 20, 50, 100, 200, 500].first_where(size => F64(size) * 6.0 >= high - low)
    else 2000
  first = (low / F64(step) - 0.05).floor().to_int_clamped(-1, 10_000)
  last = (high / F64(step) + 0.05).ceil().to_int_clamped(first + 1, 10_001)
  List.filled_by(last - first + 1, i => (first + i) * step)
}

// The first days of up to six evenly spaced months.
pub fn month_ticks(first_day: Int, last_day: Int) -> List<Date> {
  start = Date.from_day_number(first_day).with_day(1)
  months = start.months_until(Date.from_day_number(last_day))
  step = [1, 2, 3, 6].first_where(size => size * 5 >= months) else (12 * months.ceil_div(60))
  List
    .filled_by(months + 1, ahead => ahead)
    .filter_map(ahead => start.plus_months(ahead))
    .filter(
      date => date.day_number() >= first_day and (12 * date.year + date.month - 1) % step == 0
    )
}

expect size_ticks(26.0, 32.1) == [24, 26, 28, 30, 32, 34]
expect size_ticks(920.0, 920.0) == [919, 920, 921]

// Day 20,100 is 12 January 2025.
expect month_ticks(20_100, 20_500).map(date => "{date}")
  == ["2025-04-01", "2025-07-01", "2025-10-01", "2026-01-01"]
