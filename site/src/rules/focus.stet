// Which visits the week shows when it's narrowed.
import ./language { Language }
import ./roster { Person, is_covered }
import ./visits { Visit }
import ./week { Weekday }

// The visits that asked for one of the `languages` first. If it was a gap that was chosen, it has
// the rest of its visits, which gave the language second.
pub data Focus { languages: List<Language>, gap_day: Weekday? = none }

// Every visit is shown if there's no focus.
pub fn is_shown(visit: Visit, only: Focus?, staff: [Person]) -> Bool {
  claim result
    == if only is some(focus) {
      focus.languages.has(visit.language)
        or (focus.gap_day == visit.weekday()
          and not is_covered(visit, staff)
          and visit.second is some(second)
          and focus.languages.has(second))
    } else {
      true
    }

  focus = only else return true
  if focus.languages.has(visit.language) { return true }
  focus.gap_day == visit.weekday()
    and focus.languages.any(it => visit.accepts(it))
    and not is_covered(visit, staff)
}
