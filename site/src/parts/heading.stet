import ../state/findings

// The top of a screen whose figures depend on how many weeks are looked at.
pub view PeriodHeading(title: Str, children: view()) {
  <header class="heading">
    <hgroup><h1>{title}</h1><p>children()</p></hgroup>
    <div class="segmented" role="group" aria-label="How far to look back">
      for count in findings.week_choices {
        <button aria-pressed={findings.weeks == count} on.click={findings.look_back(count)}>
          "{count} weeks"
        </button>
      }
    </div>
  </header>
}
