// The swaps that would have helped, and a replay of the one that's chosen.
import ../parts/heading { NotStarted, PeriodHeading }
import ../parts/swap_detail { SwapDetail }
import ../parts/swap_dialog { Proposal, SwapDialog }
import ../rules/replay { Replay }
import ../rules/roster { count_covered }
import ../rules/swaps { Swap, keeps_weekly_hours }
import ../state/book
import ../state/findings

const batch_size = 6

pub view Swaps() {
  var wanted: Swap? = none
  var keeps_hours = false
  var limit = batch_size
  var proposed: Proposal? = none

  live matching =
    findings.replays.filter(it => not @keeps_hours or keeps_weekly_hours(it.swap, book.staff))
  live chosen: Replay? = @matching.get(@matching.find_where(it => @wanted == it.swap) else 0)

  task return_to_best {
    restart on book.staff, findings.weeks

    @wanted = none
  }

  <PeriodHeading title="The swaps that would have helped">
    "The last {findings.weeks} weeks, replayed with each pair of shifts exchanged. "
    "Each swap is tried alone, so their benefits don't add up."
  </PeriodHeading>
  <NotStarted subject="These swaps go"/>
  if @proposed is some(proposal) {
    <SwapDialog proposal={proposal} on.close={@proposed = none}/>
  }
  if findings.replays.is_empty() {
    <NoSwaps/>
    return
  }
  <div class="swaps">
    <div class="choices">
      <label>
        <input type="checkbox" role="switch" checked={edit @keeps_hours}/>
        "Keep everyone's weekly hours"
      </label>
      <ol>
        for found in @matching[..min(@limit, @matching.size)] {
          <li>
            <Choice
              found={found}
              is_chosen={@chosen == found}
              on.choose={
                @wanted = found.swap
                Window.scroll_into_view("swap-title")
              }
            />
          </li>
        }
      </ol>
      if @matching.size > @limit {
        <button class="ghost" on.click={@limit += batch_size}>
          "Show more of the {@matching.size}"
        </button>
      }
    </div>
    if @chosen is some(found) {
      <SwapDetail
        found={found}
        on.adopt={@proposed = Proposal { swap: found.swap, rosters: book.rosters }}
      />
    } else {
      <p class="panel empty">"Every swap that helps would change someone's weekly hours."</p>
    }
  </div>
}

view Choice(found: Replay, is_chosen: Bool, on.choose) {
  swap = found.swap

  <button class="plain panel" aria-pressed={is_chosen} on.click={on.choose()}>
    <strong class="is-gained">"+{found.benefit()}"</strong>
    <div>
      <b>{swap.names(book.staff)}</b>
      <div class="muted">
        "{swap.days().map(day => Text(day.short)).join(" and ")} · gains {found.gained}, loses {found.lost}"
      </div>
    </div>
  </button>
}

view NoSwaps() {
  visits = findings.recent.visits

  <p class="panel empty">
    if book.staff.size < 2 {
      "A swap takes two. Put the counter's staff on the roster first."
    } else if visits.is_empty() {
      "There are no visits to replay in these weeks."
    } else if count_covered(visits, book.staff) == visits.size {
      "The roster already covers every visit in these weeks."
    } else {
      "No swap that's allowed would cover more visits than it leaves uncovered."
    }
  </p>
}
