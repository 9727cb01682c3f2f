// The three things most worth knowing, each of which leads to its evidence.
import icons { Icon }
import locale
import ../rules/needs { fastest_growing }
import ../rules/wording { trend_text }
import ../state/book
import ../state/findings
import ../state/navigation { go_to }

pub view Headlines() {
  <div class="headlines">
    if findings.recent.visits.is_empty() or book.staff.is_empty() {
      <FirstSteps/>
    } else {
      <WorstGap/>
      <Growing/>
      <BestSwap/>
    }
  </div>
}

view Headline(topic: Str, title: Str, children: view(), ...button) {
  <button class="plain panel" ...>
    <small>{topic}<Icon name={icons.arrow_right}/></small>
    <b>{title}</b>
    <span>children()</span>
  </button>
}

view FirstSteps() {
  if book.staff.is_empty() {
    <Headline topic="To do" title="Fill in the roster" on.click={go_to(:roster)}>
      "Until then, every visit shows as uncovered."
    </Headline>
  }
  if findings.recent.visits.is_empty() {
    <Headline topic="To do" title="Make an entry" on.click={go_to(:counter)}>
      "Patterns begin to show after about three weeks."
    </Headline>
  }
}

view WorstGap() {
  if findings.gaps.first() is some(gap) {
    <Headline
      class="gap"
      topic="Largest recurring gap"
      title={gap.title()}
      on.click={Window.scroll_to("gaps")}
    >
      "{gap.visits} visits found no speaker on the roster."
    </Headline>
  } else {
    <Headline topic="Recurring gaps" title="None so far" on.click={Window.scroll_to("week")}>
      "No language is regularly uncovered on the same weekday."
    </Headline>
  }
}

view Growing() {
  growing = findings.all_needs.filter(need => need.is_growing())
  title = if growing.is_empty() {
    "Nothing clear"
  } else {
    locale.list(growing.map(need => need.language))
  }

  <Headline topic="Growing" title={title} on.click={go_to(:languages)}>
    if fastest_growing(findings.all_needs) is some(fastest) {
      "{trend_text(fastest.trend)} for {fastest.language}."
    } else {
      "No rise stands out from chance so far."
    }
  </Headline>
}

view BestSwap() {
  if findings.replays.first() is some(best) {
    <Headline
      class="best"
      topic="Best swap"
      title={best.swap.names(book.staff)}
      on.click={go_to(:swaps)}
    >
      "{best.benefit().with_noun("more visit", "more visits")} covered: it gains {best.gained} and loses {best.lost}."
    </Headline>
  } else {
    <Headline topic="Best swap" title="None would help" on.click={go_to(:swaps)}>
      "No swap that's allowed gains more than it loses."
    </Headline>
  }
}
