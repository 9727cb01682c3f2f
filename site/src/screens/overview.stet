// The recent requests, laid over the weekly roster.
import ../parts/heading { PeriodHeading }
import ../rules/roster { count_covered }
import ../state/book
import ../state/findings

pub view Overview() {
  live total = findings.recent.visits.size
  live covered = count_covered(findings.recent.visits, book.staff)

  <PeriodHeading title="Who asked, and who was on">
    "{@total.with_noun("visit", "visits")} on {findings.recent.days.size.with_noun("tallied day", "tallied days")}. "
    "The roster covers {@covered.with_commas()} and leaves "
    <strong class.is-uncovered={@covered < @total}>
      "{(@total - @covered).with_commas()} uncovered"
    </strong>
    "."
  </PeriodHeading>
}
