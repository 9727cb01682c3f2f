// Which needs are regular, and which are growing.
import fields
import icons { Icon }
import locale
import extra/data_table
import widgets/tooltips
import ../parts/heading { NotStarted, PeriodHeading }
import ../rules/tally { Average }
import ../rules/trend { Trend }
import ../rules/week { Weekday }
import ../rules/wording { average_text, trend_text }
import ../state/book
import ../state/findings

// What the table sorts by.
data Row { language: Text, visits: Int, per_day: F64, uncovered: Int }

Row is fields.Fields

pub view Languages() {
  live rows = findings.all_needs.map(need => Row {
    language: need.language,
    visits: need.visits,
    per_day: need.average.per_day(),
    uncovered: need.uncovered,
  })

  live columns = [
    data_table.column("language", "Language"),
    data_table.column("visits", "Visits"),
    data_table.column("per_day", "A day"),
    data_table.column("uncovered", "Uncovered"),
    data_table.column("regular", "Regular on", has_data: false),
    data_table.column("weekly", "Week by week", has_data: false),
    data_table.column("trend", "Trend", has_data: false),
  ]
  live table = data_table.table(@rows, row => row.language, @columns, default_sort: "-visits")

  <PeriodHeading title="What's regular, and what's growing">
    "Each visit counts once, under the language that was asked for first."
  </PeriodHeading>
  <NotStarted subject="The speakers and the uncovered visits go"/>
  <div class="panel">
    <data_table.Table
      table={@table}
      label="Needs"
      empty="There are no entries in these weeks."
      cell={Cell}
    />
    if @table.page_count > 1 { <data_table.Footer table={@table}/> }
  </div>
  <p class="footnote">
    "A need is "
    <b>"regular"</b>
    " on a weekday if it came up on three or more of them, and on at least half of those that were tallied. "
    "For that, a visit counts towards both of its languages, and today counts only once the need has come up. "
    "It's "
    <b>"growing"</b>
    " if the later half of the tallied days had more visits than the earlier half, by more than chance usually gives. "
    "Both halves have the same weekdays, and neither has today."
  </p>
}

view Cell(row: Row, field: Text) {
  need = findings.all_needs.first_where(it => it.language == row.language) else return
  speakers = book.staff.filter(person => person.speaks(need.language)).map(person => person.name)

  <div class="cell" data-figure={field}>
    match field {
      "language" => {
        <b>{need.language}</b>
        if speakers.is_empty() {
          <small class="is-uncovered">"Nobody on staff"</small>
        } else {
          <small class="muted">{speakers.join(", ")}</small>
        }
      }
      "visits" => {
        <span>{need.visits}</span>
        if need.as_second > 0 { <small class="muted">"second for {need.as_second}"</small> }
      }
      "per_day" => "{need.average.per_day().to_fixed(2)}"
      "uncovered" => <span class.is-uncovered={need.uncovered > 0}>{need.uncovered}</span>
      "regular" => <RegularDays days={need.regular_days}/>
      "weekly" => <WeeklyBars language={need.language} weekly={need.weekly}/>
      else => <TrendNote trend={need.trend}/>
    }
  </div>
}

view RegularDays(days: [Weekday]) {
  names = days.map(day => Text(day.label)).join(", ")

  <div class="regular" role="img" aria-label={if days.is_empty() { "No weekday" } else { names }}>
    for day in Weekday.all { <span class.on={days.has(day)}>{day.short[..2]}</span> }
  </div>
}

// Each language has its own scale, but a rare one isn't stretched to look busy.
view WeeklyBars(language: Str, weekly: [Average?]) {
  top = max(1.0, weekly.map(average => average?.per_day() else 0.0).max() else 0.0)
  parts = findings.period.weeks()
  lines = List.filled_by(
    weekly.size,
    i => "Week to {locale.date(parts[i].last, :month_and_day)}: {average_text(weekly[i])}",
  )

  <tooltips.HoverCard>
    view label() {
      <span class="bars" role="group" aria-label="{language}, week by week" tabindex="0">
        for i, average in weekly key i {
          <span role="img" aria-label={lines[i]} class.unkept={average is none}>
            if average is some(found) {
              <i style.height="{(found.per_day() / top * 100.0).round()}%"></i>
            }
          </span>
        }
      </span>
    }
    for i, line in lines key i { <div>{line}</div> }
  </tooltips.HoverCard>
}

view TrendNote(trend: Trend) {
  direction = trend.direction()

  match direction {
    :growing => <span class="badge warning"><Icon name={icons.trending_up}/>{direction.label}</span>
    :easing => <span class="badge"><Icon name={icons.trending_down}/>{direction.label}</span>
    :steady | :unknown => <span class="muted">{direction.label}</span>
  }
  if direction != :unknown { <small class="muted">{trend_text(trend)}</small> }
}
