// A calendar of the days that count in the averages, and of those that don't.
import locale
import time { Date }
import ../rules/week { Weekday }
import ../state/book
import ../state/findings
import ../state/tallying

pub view KeptDays() {
  <section class="panel stack">
    <h2>"{findings.recent.days.size.with_noun("day", "days")} tallied"</h2>
    <div class="calendar">
      <small></small>
      for day in Weekday.all { <small>{day.short}</small> }
      for date in findings.period.first.monday().through(findings.period.last)
          key date.day_number() {
        if date == date.monday() {
          <small class="start">{locale.date(date, :month_and_day)}</small>
        }
        if findings.period.has(date) { <Day date={date}/> } else { <span></span> }
      }
    </div>
    <p class="footnote">
      "Blank days are left out of the averages. If the tally was kept on one and nobody asked, choose it to count it as a zero."
    </p>
  </section>
}

view Day(date: Date) {
  live count = findings.recent.visits.count(visit => visit.date == date)
  live is_quiet = book.branch.quiet_days.has(date)

  name = locale.date(date, :month_and_day)

  if @count > 0 {
    tip = "{name}: {@count.with_noun("visit", "visits")}"
    <span class="day kept" role="img" aria-label={tip} data-tip={tip}>{@count}</span>
  } else {
    <button
      class="day plain"
      aria-label="Count {name} as a zero"
      aria-pressed={@is_quiet}
      data-tip="{name}: {if @is_quiet { "nobody asked" } else { "no tally kept" }}"
      on.click={await tallying.set_quiet(date, not @is_quiet)}
    >
      if @is_quiet { "0" }
    </button>
  }
}
