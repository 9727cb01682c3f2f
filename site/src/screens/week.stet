// The recent requests, laid over the weekly roster.
import ../parts/day_chart { DayChart, Legend }
import ../parts/heading { NotStarted, PeriodHeading }
import ../parts/headlines { Headlines }
import ../rules/as_worked { count_as_worked, surprises_in }
import ../rules/chart { Scale }
import ../rules/focus { Focus, is_shown }
import ../rules/language { Language }
import ../rules/roster { count_covered }
import ../rules/visits { busiest_languages }
import ../rules/week { Weekday }
import ../rules/wording { average_text, span_text }
import ../state/book
import ../state/findings

// What the week is narrowed to. It lapses if its visits leave the period, or another tab renames
// one of its languages.
live chosen: Focus? = if findings.focus is some(focus)
    and focus.languages.all(it => book.known_languages.has(it))
    and findings.recent.visits.any(visit => is_shown(visit, focus, book.staff)) {
  focus
} else {
  none
}

pub view Week() {
  live total = findings.recent.visits.size
  live covered = count_covered(findings.recent.visits, book.staff)
  live as_worked = count_as_worked(findings.recent.visits, book.rosters)
  live has_changes = not book.rosters.changes.is_empty()
  live days = findings.recent.days.size.with_noun("tallied day", "tallied days")

  <PeriodHeading title="Who asked, and who was on">
    "{@total.with_noun("visit", "visits")} on {@days}. "
    "The {if @has_changes { "latest roster" } else { "roster" }} covers {@covered.with_commas()} and leaves "
    <strong class.is-uncovered={@covered < @total}>
      "{(@total - @covered).with_commas()} uncovered"
    </strong>
    "."
    if @has_changes {
      " As worked: {@as_worked.with_commas()} covered and {(@total - @as_worked).with_commas()} uncovered."
    }
  </PeriodHeading>
  <NotStarted subject="The marks, the gaps and the best swap go"/>
  <Headlines/>
  <div class="heading" id="week">
    <h2>"{findings.weeks} weeks, laid over the roster"</h2>
    <Legend outcomes={[:covered, :uncovered]}/>
  </div>
  if @total > 0 { <LanguageFilter/> }
  <Days/>
  if not findings.gaps.is_empty() { <Gaps/> }
  if @total > 0 { <Footnote/> }
}

view LanguageFilter() {
  <div class="filter" role="group" aria-label="Language to show">
    <button aria-pressed={@chosen is none} on.click={findings.narrow_to(none)}>"All"</button>
    for (language, count) in busiest_languages(findings.recent.visits) key language {
      <button
        aria-pressed={@chosen is some(focus) and focus.languages.has(Language(language))}
        on.click={findings.narrow_to(Focus { languages: [Language(language)] })}
      >
        "{language} "<small>{count}</small>
      </button>
    }
  </div>
  if @chosen is some(focus) { <SecondChoices focus={focus}/> }
}

// The filter's counts go by the first language, so a gap may show more marks than they add up to.
view SecondChoices(focus: Focus) {
  live count = findings.recent.visits.count(
    visit => is_shown(visit, focus, book.staff) and not focus.languages.has(visit.language)
  )

  if @count > 0 and focus.gap_day is some(day) {
    <p class="footnote" role="status">
      "Also showing {@count.with_noun("uncovered visit", "uncovered visits")} on {day.label}s with {focus.languages.join(" or ")} as the second language."
    </p>
  }
}

view Days() {
  live scale = Scale(findings.recent.visits, book.staff)
  live shown = findings.recent.visits.filter(visit => is_shown(visit, @chosen, book.staff))
  live speakers = book.staff.filter(
    person => @chosen is some(focus) and focus.languages.any(it => person.speaks(it))
  )

  <div class="days">
    for day in Weekday.all {
      average = findings.recent.average_on(day, @chosen, book.staff)
      is_closed = average is none and book.staff.all(person => person.shift_on(day) is none)
      if day == :sunday and is_closed { continue }
      <DayChart
        day={day}
        visits={@shown}
        before={book.staff}
        after={book.staff}
        scale={@scale}
        note={average_text(average)}
        marked={@speakers.map(person => person.id)}
      />
    }
  </div>
}

view Gaps() {
  <h2 id="gaps">"Gaps that keep coming back"</h2>
  <NotStarted subject="These gaps go"/>
  <ul class="gaps">
    for gap in findings.gaps key (gap.languages, gap.weekday) {
      <li class="panel">
        <strong class="is-uncovered">{gap.visits}</strong>
        <div>
          <button
            class="link"
            on.click={
              findings.narrow_to(Focus { languages: gap.languages, gap_day: gap.weekday })
              Window.scroll_to("week")
            }
          >
            {gap.title()}
          </button>
          <p>
            "Uncovered on {gap.recurrence.seen} of {gap.recurrence.kept} tallied {gap.weekday.label}s"
          </p>
          <p class="muted">
            {span_text(gap.earliest, gap.latest)}
            if not book.staff.any(person => gap.languages.any(it => person.speaks(it))) {
              ". Nobody on staff speaks {if gap.languages.size == 1 { "it" } else { "them" }}."
            }
          </p>
          if gap.shared > 0 {
            <p class="muted">
              "{gap.shared} of its visits {if gap.shared == 1 { "is" } else { "are" }} shared with another gap."
            </p>
          }
        </div>
      </li>
    }
  </ul>
}

view Footnote() {
  live surprises = surprises_in(findings.recent.visits, book.rosters)

  missed = @surprises.covered_but_not_helped.with_noun("covered visit", "covered visits")
  managed = @surprises.uncovered_but_helped.with_noun("uncovered visit", "uncovered visits")

  <p class="footnote">
    "A visit is covered if the latest roster has someone on at that time who speaks either of its languages. "
    "It was covered as worked if the roster of its own day does. "
    "As worked, and by the entries themselves, {missed} got no help, and {managed} got help anyway. "
    "Days when nobody kept the tally are left out of the averages."
  </p>
}
