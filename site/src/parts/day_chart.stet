// One weekday, with its visits piled above the shifts that were there to meet them.
import ../rules/chart { Scale, pile_minutes, piles_of }
import ../rules/replay { Outcome }
import ../rules/roster { Person, Shift, count_covered }
import ../rules/visits { Visit }
import ../rules/week { Weekday }
import ../rules/wording { clock_text, span_text }

// The shifts are those of `after`. The people whose ids are in `marked` stand out.
pub view DayChart(
  day: Weekday,
  note: Str,
  visits: [Visit],
  before: [Person],
  after: [Person],
  marked: [Text],
  scale: Scale,
) {
  live own = visits.filter(visit => visit.weekday() == day)
  live uncovered = @own.size - count_covered(@own, after)

  <figure class="panel" data-day={day.name}>
    <figcaption>
      <h3>{day.label}</h3>
      <span class="muted">{note}</span>
      if @uncovered > 0 {
        <strong class="is-uncovered">"{@uncovered} uncovered"</strong>
      }
    </figcaption>
    <div class="piles" style.padding-top="{scale.height()}%">
      for pile in piles_of(@own, before, after) {
        <div
          class="pile"
          role="img"
          aria-label={pile.description}
          data-tip={pile.description}
          style.left="{scale.left(pile.from)}%"
          style.width="{scale.width(pile_minutes)}%"
        >
          for i, dot in pile.dots key i {
            <i class="dot {dot.name}" style.width="{96.0 / F64(scale.across)}%"></i>
          }
        </div>
      }
    </div>
    <ul class="shifts">
      for person in after.sorted_by(it => it.shift_on(day)?.from else 0) {
        shift = person.shift_on(day) else continue
        <ShiftBar person={person} shift={shift} scale={scale} is_marked={marked.has(person.id)}/>
      }
    </ul>
    <div class="hours" aria-hidden="true">
      for tick in scale.ticks() {
        <span class.last={tick == scale.to} style.left="{scale.left(tick)}%">
          {clock_text(tick)}
        </span>
      }
    </div>
  </figure>
}

view ShiftBar(person: Person, shift: Shift, scale: Scale, is_marked: Bool) {
  spoken = person.languages.join(", ")

  <li
    class.marked={is_marked}
    data-tip="{person.name}, {span_text(shift.from, shift.to)}. {spoken}"
    style.margin-left="{scale.left(shift.from)}%"
    style.width="{scale.width(shift.minutes())}%"
  >
    <b>{person.name}</b>" {spoken}"
  </li>
}

pub view Legend(outcomes: [Outcome]) {
  <ul class="legend">
    <li>"One mark is one visit:"</li>
    for outcome in outcomes { <li><i class="dot {outcome.name}"></i>{outcome.name}</li> }
  </ul>
}
