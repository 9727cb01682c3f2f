// Asks whether a swap has been agreed, and from when. The question also keeps a double click from
// taking the next best swap too.
import locale
import time { Date }
import widgets/dialog
import ../rules/history { History }
import ../rules/swaps { Swap, swapped }
import ../state/book
import ../state/staffing
import ../state/wall_clock
import ./start_field { StartField, no_start, too_early_text }

// A swap, with the rosters as they were when it was chosen.
pub data Proposal { swap: Swap, rosters: History }

pub view SwapDialog(proposal: Proposal, on.close) {
  var start: Date? = proposal.rosters.usual_start(wall_clock.today)
  var problem: Text? = none
  live names = proposal.swap.names(proposal.rosters.staff)

  fn adopt() {
    day = @start else {
      @problem = no_start
      return
    }

    if proposal.rosters.blocked_by(day) is some(latest) {
      @problem = too_early_text(latest)
      return
    }

    after = swapped(proposal.rosters.staff, proposal.swap)
    await staffing.change_staff(
      proposal.rosters,
      day,
      after,
      "{@names} swap from {locale.date(day)}.",
    )
    await on.close()
  }

  <dialog.AlertDialog aria-label="Have {@names} agreed?" on.close={on.close()}>
    <form on.submit={await adopt()}>
      <h2>"Have {@names} agreed?"</h2>
      <p>
        "The weekly roster will change from the starting day, and the other swaps will be worked out again."
      </p>
      <StartField start={edit @start}/>
      if @problem is some(message) { <p class="alert danger" role="alert">{message}</p> }
      <footer>
        <button type="button" on.click={on.close()}>"Cancel"</button>
        <button class="primary">"Swap their shifts"</button>
      </footer>
    </form>
  </dialog.AlertDialog>
}
