import site
import widgets/dialog
import widgets/tabs
import widgets/toasts
import widgets/tooltips
import ./parts/safekeeping
import ./screens/changes { Changes }
import ./screens/counter { Counter }
import ./screens/languages { Languages }
import ./screens/records { Records }
import ./screens/roster { Roster }
import ./screens/swaps { Swaps }
import ./screens/week { Week }
import ./state/book
import ./state/consent
import ./state/erasing
import ./state/naming
import ./state/navigation { Screen }
import ./state/own_tally
import ./state/staffing

const config = site.Config { base: "./" }

claim before erasing.erase_own() { dialog.confirm returned true }
claim before own_tally.erase_branch() { own_tally.erase_entries returned true }
claim before staffing.delete_change(_) { dialog.confirm returned true }

claim before naming.rename_language(renaming) {
  not renaming.is_join or dialog.confirm returned true
}

claim before own_tally.save_branch(_) { consent.may_save_branch returned true }
claim before own_tally.put_back_branch(_) { consent.may_save_branch returned true }
claim before Files.download(_) { safekeeping.may_download returned true }

view Page() {
  <title>"{navigation.current.label} · Languages at the Counter"</title>
  <header class="top-bar">
    <p class="name"><img src="icon.svg" alt=""/>"Languages at the Counter"</p>
    <tabs.Tabs
      id="screens"
      aria-label="Screens"
      items={Screen.all}
      selected={navigation.current}
      on.select={navigation.go_to(value)}
    >
      view label(item) { {item.label} }
    </tabs.Tabs>
  </header>
  if book.is_example { <ExampleNotice/> }
  <main>
    <tabs.Panel id="screens" class="screen">
      if book.is_damaged {
        <p class="alert warning" role="alert">
          "Some of what this browser saved couldn't be read, and is left out."
        </p>
      }
      if book.is_loading {
        <p class="muted">"Opening the tally…"</p>
      } else {
        <CurrentScreen key={book.is_example}/>
      }
    </tabs.Panel>
  </main>
  <footer class="muted">
    "No customer is named, and nothing leaves this browser. "
    if not book.is_example {
      <button class="link" on.click={book.open_example()}>"See the example branch"</button>
    }
  </footer>
  <dialog.ConfirmDialog/>
  <toasts.ToastList/>
  <tooltips.Tooltips/>
}

view CurrentScreen() {
  match navigation.current {
    :week => <Week/>
    :counter => <Counter/>
    :languages => <Languages/>
    :swaps => <Swaps/>
    :changes => <Changes/>
    :roster => <Roster/>
    :records => <Records/>
  }
}

view ExampleNotice() {
  <aside class="example">
    <p>
      <strong>"This is a made-up branch."</strong>
      " Its staff tally the languages that customers ask for. Try anything: nothing here is saved."
    </p>
    <button class="small" on.click={book.open_own()}>
      if book.has_own { "Back to your own tally" } else { "Start your own tally" }
    </button>
  </aside>
}
