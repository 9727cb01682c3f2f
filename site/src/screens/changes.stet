// Every change to the roster, and whether it worked.
import locale
import widgets/dialog
import ../parts/shifts_moved { ShiftsMoved }
import ../parts/weekly_benefit { WeeklyBenefit }
import ../rules/results { Ending, Result, days_for_verdict, days_looked_back, weekly_tenths }
import ../rules/wording { signed_text }
import ../state/book
import ../state/findings
import ../state/staffing
import ../state/wall_clock

pub view Changes() {
  <hgroup>
    <h1>"Did it work?"</h1>
    <p>
      "Each change to the roster, newest first, with its visits replayed against the rosters just before and after it."
    </p>
  </hgroup>
  if findings.change_results.is_empty() {
    <p class="panel empty">
      "There are no changes yet. Put in a swap, or change someone's shifts from a starting day."
    </p>
    return
  }
  for found in findings.change_results { <Card found={found}/> }
  <p class="footnote">
    "A change is judged on each weekday that it alters, until today or until a later change alters that weekday. "
    "The benefit a week adds up each weekday's benefit over its tallied days, and there's none until each has one. "
    "What was expected is the same figure over the {days_looked_back} days before it starts. "
    "A verdict needs {days_for_verdict} tallied days on each of its weekdays."
  </p>
}

view Card(found: Result) {
  live verdict = found.verdict(wall_clock.today)

  <article class="panel change">
    <header>
      <h2>"From {locale.date(found.start, :long)}"</h2>
      <span class="badge" class.success={@verdict == :helping} class.danger={@verdict == :hurting}>
        {@verdict.label}
      </span>
      if book.rosters.latest_start() == found.start {
        <button class="ghost small" on.click={delete_latest()}>"Delete this change"</button>
      }
    </header>
    <div class="stack">
      <WeeklyBenefit actual={weekly_tenths(found.actual)} expected={weekly_tenths(found.expected)}/>
      if @verdict != :not_started { <Figures found={found}/> }
      <CutShort endings={found.endings}/>
    </div>
    <ShiftsMoved before={found.before} after={found.after}/>
  </article>
}

// One sentence for each later change that takes over some of the weekdays.
view CutShort(endings: [Ending]) {
  for start in Set.of(endings.map(it => it.from).sorted()) key start {
    days = endings.filter(it => it.from == start).map(it => "{it.day.label}s")
    verb = if start <= wall_clock.today { "ended" } else { "will end" }
    <p class="alert cut-short">
      "The change from {locale.date(start, :long)} {verb} its {locale.list(days)}, so those aren't judged here from that day on."
    </p>
  }
}

action delete_latest() {
  skip if running

  before = copy book.rosters
  start = before.latest_start() else return
  if await dialog.confirm(
    "Delete the change from {locale.date(start, :long)}?",
    "The shifts that it altered will go back to what they were, as if it had never been made. This can't be undone.",
    accept: "Delete it",
    is_destructive: true,
  ) {
    await staffing.delete_change(before)
  }
}

view Figures(found: Result) {
  kept = found.actual.map(it => it.kept.with_noun(it.day.label, "{it.day.label}s"))

  <dl class="figures">
    <div><dt>"Gained"</dt><dd class="is-gained">{found.gained().with_commas()}</dd></div>
    <div><dt>"Lost"</dt><dd>{found.lost().with_commas()}</dd></div>
    <div><dt>"Benefit"</dt><dd>{signed_text(found.benefit())}</dd></div>
  </dl>
  <p class="footnote">
    "Of the {found.gained().with_commas()} gained, {found.helped().with_commas()} got help. "
    "Tallied: {kept.join(", ")}."
  </p>
}
