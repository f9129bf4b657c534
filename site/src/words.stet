// Puts the figures into words, so that every screen says a thing in the same way.
import locale
import time { Date }
import ./rules/forecast { Cause, Condition, Due, Urgency }
import ./rules/plans { Step }
import ./rules/wheels { Layout, wheel_name }

pub fn day(number: Int) -> Text { locale.date(Date.from_day_number(number)) }

pub fn day_of_year(number: Int) -> Text {
  locale.date(Date.from_day_number(number), :month_and_day)
}

pub fn from_today(number: Int, today: Int) -> Text {
  if number == today { return "today" }
  if number > today { "in {span(number - today)}" } else { "{span(today - number)} ago" }
}

pub fn span(days: Int) -> Text {
  if days <= forecast.soon_days { return days.with_noun("day", "days") }
  years = F64(days) / 365.0
  if years < 2.0 { "{(years * 12.0).to_fixed(0)} months" } else { "{years.to_fixed(1)} years" }
}

// How long a car that leaves the lathe in this condition can run.
pub fn due_again(after: Condition, due: Due?) -> Text {
  if due is some(next) { return span(next.day - after.day) }
  if after.has_rates { "{forecast.horizon_years}+ years" } else { "?" }
}

pub fn cause(reason: Cause, layout: Layout) -> Text {
  match reason {
    :thin_flange(wheel) => "Thin flange on {wheel_name(wheel)}"
    :scrap_size(wheel) => "{wheel_name(wheel)} at scrap size"
    :mismatch(a, b) =>
      "{wheel_name(a)} and {wheel_name(b)} too far apart for one {layout.tie(a, b).name}"
  }
}

pub fn work(steps: [Step]) -> Text {
  tally = plans.tally(steps)
  var parts = List<Text>()
  if tally.wheelsets > 0 {
    parts.push("replace {tally.wheelsets.with_noun("wheelset", "wheelsets")}")
  }

  if tally.reshaped > 0 {
    parts.push("reshape {tally.reshaped.with_noun("wheel", "wheels")}")
  }

  if tally.forced > 0 { parts.push("cut {tally.forced} to match") }
  if parts.is_empty() { return "Nothing to cut" }
  sentence = parts.join(", ")
  "{sentence[..1].upper_ascii()}{sentence[1..]}"
}

// The look's class for each urgency's color.
pub table tone(urgency: Urgency) -> Literal {
  :overdue => "danger"
  :soon    => "warning"
  :fine    => "success"
  :unknown => "muted"
}

expect [0, 1, -1, 90, 91, 729, 730].map(ahead => from_today(ahead, 0))
  == ["today", "in 1 day", "1 day ago", "in 90 days", "in 3 months", "in 24 months", "in 2.0 years"]
