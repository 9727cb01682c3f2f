// One swap: who moves, what it gains and loses, and its days drawn before and after.
import ../rules/chart { Scale }
import ../rules/replay { Replay, outcome_of }
import ../rules/roster { Person, count_covered }
import ../rules/swaps { Swap, swapped }
import ../rules/visits { Visit }
import ../rules/week { Weekday }
import ../rules/wording { hours_change_text, languages_text, span_text }
import ../state/book
import ../state/findings
import ./day_chart { DayChart, Legend }

pub view SwapDetail(found: Replay, on.adopt) {
  live visits = findings.recent.visits
  live after = swapped(book.staff, found.swap)
  live gained = @visits.filter(visit => outcome_of(visit, book.staff, @after) == :gained)
  live lost = @visits.filter(visit => outcome_of(visit, book.staff, @after) == :lost)

  swap = found.swap

  <article class="panel stack">
    <header class="heading">
      <h2 id="swap-title">"If {swap.names(book.staff)} had swapped"</h2>
      <button class="primary" on.click={on.adopt()}>"Put it in the roster"</button>
    </header>
    <ul class="moves">
      <Move
        before={book.staff[swap.first]}
        after={@after[swap.first]}
        gives={swap.first_day}
        takes={swap.second_day}
      />
      <Move
        before={book.staff[swap.second]}
        after={@after[swap.second]}
        gives={swap.second_day}
        takes={swap.first_day}
      />
    </ul>
    <dl class="sum">
      <div>
        <dt>"Newly covered"</dt>
        <dd class="is-gained">{found.gained}</dd>
        <dd>{languages_text(@gained)}</dd>
      </div>
      <div><dt>"Left uncovered"</dt><dd>"− {found.lost}"</dd><dd>{languages_text(@lost)}</dd></div>
      <div>
        <dt>"Benefit"</dt><dd>"= {found.benefit()}"</dd>
        <dd>
          "From {count_covered(@visits, book.staff)} to {count_covered(@visits, @after)} covered, of {@visits.size}"
        </dd>
      </div>
    </dl>
    <BeforeAndAfter swap={swap} visits={@visits} after={@after}/>
    <Legend outcomes={[:covered, :gained, :lost, :uncovered]}/>
    <p class="footnote">
      "Of the {found.gained} newly covered, {@gained.count(visit => not visit.was_helped)} went without help at the time."
    </p>
  </article>
}

view Move(before: Person, after: Person, gives: Weekday, takes: Weekday) {
  given = before.shift_on(gives) else return
  taken = after.shift_on(takes) else return

  <li>
    <b>{before.name}</b>" works "<b>"{takes.label} {span_text(taken.from, taken.to)}"</b>
    " instead of {gives.label} {span_text(given.from, given.to)}. "
    <span class="muted">
      "{hours_change_text(after.weekly_minutes() - before.weekly_minutes())}."
    </span>
  </li>
}

view BeforeAndAfter(swap: Swap, visits: [Visit], after: [Person]) {
  live scale = Scale(visits, book.staff)
  live movers = [book.staff[swap.first].id, book.staff[swap.second].id]

  for day in swap.days() {
    <div class="replay">
      <DayChart
        day={day}
        note="as it is"
        visits={visits}
        before={book.staff}
        after={book.staff}
        marked={@movers}
        scale={@scale}
      />
      <DayChart
        day={day}
        note="with the swap"
        visits={visits}
        before={book.staff}
        after={after}
        marked={@movers}
        scale={@scale}
      />
    </div>
  }
}
