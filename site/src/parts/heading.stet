import locale
import ../state/book
import ../state/findings
import ../state/wall_clock

// The top of a screen whose figures depend on how many weeks are looked at.
pub view PeriodHeading(title: Str, children: view()) {
  <header class="heading">
    <hgroup><h1>{title}</h1><p>children()</p></hgroup>
    <div class="segmented" role="group" aria-label="How far to look back">
      for count in findings.week_choices {
        <button aria-pressed={findings.weeks == count} on.click={findings.look_back(count)}>
          "{count} weeks"
        </button>
      }
    </div>
  </header>
}

// For whatever goes by the latest roster. `subject` begins the sentence, as in "These swaps go".
pub view NotStarted(subject: Str) {
  if book.rosters.latest_start() is some(start) and start > wall_clock.today {
    <p class="alert primary not-started">
      "{subject} by the latest roster, which hasn't started yet. It starts on {locale.date(start)}."
    </p>
  }
}
