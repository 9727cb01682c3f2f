// How times and counts are written on the page.
import ./tally { Average }
import ./trend { Trend }
import ./visits { Visit, busiest_languages }

// As in "9 am" or "2:30 pm". A chart's last hour may end at minute 1440.
pub fn clock_text(minute: Int) -> Text {
  hour = (minute / 60 + 11) % 12 + 1
  half = if minute % 1440 < 720 { "am" } else { "pm" }
  if minute % 60 == 0 { "{hour} {half}" } else { "{hour}:{(minute % 60).zero_pad(2)} {half}" }
}

pub fn span_text(from: Int, to: Int) -> Text {
  if from == to { clock_text(from) } else { "{clock_text(from)}–{clock_text(to)}" }
}

pub fn hours_text(minutes: Int) -> Text {
  if minutes % 60 == 0 { return "{minutes / 60} h" }
  if minutes < 60 { "{minutes} min" } else { "{minutes / 60} h {minutes % 60} min" }
}

pub fn hours_change_text(minutes: Int) -> Text {
  if minutes == 0 { return "Same weekly hours" }
  "{hours_text(minutes.abs())} {if minutes > 0 { "more" } else { "less" }} a week"
}

// As in "3 Tamil, 1 Urdu".
pub fn languages_text(visits: [Visit]) -> Text {
  busiest_languages(visits).map(((language, count)) => "{count} {language}").join(", ")
}

pub fn average_text(average: Average?) -> Text {
  found = average else return "no tally kept"
  "{found.per_day().to_fixed(1)} a day over {found.days.with_noun("day", "days")}"
}

pub fn trend_text(trend: Trend) -> Text {
  require trend.days > 0

  earlier = Average { visits: trend.earlier, days: trend.days }
  later = Average { visits: trend.later, days: trend.days }
  "From {earlier.per_day().to_fixed(1)} to {later.per_day().to_fixed(1)} a day"
}

pub fn signed_text(count: Int) -> Text {
  "{if count < 0 { "−" } else { "" }}{count.abs().with_commas()}"
}

pub fn tenths_text(tenths: Int) -> Text {
  "{if tenths < 0 { "−" } else { "" }}{tenths.abs() / 10}.{tenths.abs() % 10}"
}

// Both are in tenths, so this agrees with the two figures as they're shown.
pub fn comparison_text(actual: Int, expected: Int) -> Text {
  if actual == expected { return "Just as expected." }
  side = if actual > expected { "better" } else { "worse" }
  "{tenths_text((actual - expected).abs())} a week {side} than expected."
}

expect [-10, -3, 0, 7, 125].map(tenths_text) == ["−1.0", "−0.3", "0.0", "0.7", "12.5"]

expect [0, 45, 120, 450].map(hours_text) == ["0 h", "45 min", "2 h", "7 h 30 min"]

expect [0, 545, 720, 1439, 1440].map(clock_text)
  == ["12 am", "9:05 am", "12 pm", "11:59 pm", "12 am"]
