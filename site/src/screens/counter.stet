// Where staff make their entries.
import icons { Icon }
import locale
import widgets/dialog
import ../parts/entry_form { EntryForm }
import ../parts/tally_marks { TallyMarks }
import ../rules/language { Language }
import ../rules/spelling { read_language }
import ../rules/visits { count_by_language }
import ../rules/wording { clock_text }
import ../state/book
import ../state/naming
import ../state/tallying
import ../state/wall_clock

live todays = book.entries
  .map((id, visit) => (id, visit))
  .filter(((_, visit)) => visit.date == wall_clock.today)
  .sorted_by(((_, visit)) => visit.minute)
  .reversed()

pub view Counter() {
  var picked: Language? = none
  var is_adding = false

  <hgroup>
    <h1>"Which language did they ask for?"</h1>
    <p>"{locale.date(wall_clock.today, :full)}. Make one entry for each customer."</p>
  </hgroup>
  <div class="counter">
    <Tiles picked={edit @picked} on.add={@is_adding = true}/>
    <EntryForm
      language={@picked}
      on.recorded={
        @picked = none
        Window.focus("tiles")
      }
    />
    <Today/>
  </div>
  if @is_adding {
    <NewLanguage on.add={@picked = value} on.close={@is_adding = false}/>
  }
}

view Tiles(edit picked: Language?, on.add) {
  live counts = count_by_language(@todays.map(((_, visit)) => visit))

  <div id="tiles" role="group" aria-label="Language asked for" tabindex="-1">
    for language in book.branch.languages.sorted() {
      count = @counts.get(language) else 0
      <button
        class="plain"
        aria-label={language}
        aria-pressed={@picked == language}
        on.click={
          @picked = language
          Window.scroll_into_view("entry")
        }
      >
        <b>{language}</b>
        if count > 0 { <span><TallyMarks count={count}/>{count}</span> }
      </button>
    }
    <button class="plain another" on.click={on.add()}>
      <Icon name={icons.plus}/>"Another language"
    </button>
  </div>
}

view NewLanguage(on.add: Language, on.close) {
  var typed = ""
  live language = read_language(@typed, book.known_languages)

  fn add() {
    added = copy (@language else return)
    if not await naming.add_language(added) { return }
    await on.add(added)
    await on.close()
  }

  <dialog.Dialog aria-label="Add a language" on.close={on.close()}>
    <form on.submit={await add()}>
      <h2>"Add a language"</h2>
      <label>"Language" <input maxlength="40" autofocus value={edit @typed}/></label>
      <footer>
        <button type="button" on.click={on.close()}>"Cancel"</button>
        <button class="primary" disabled={@language is none}>"Add"</button>
      </footer>
    </form>
  </dialog.Dialog>
}

view Today() {
  live is_quiet = book.branch.quiet_days.has(wall_clock.today)

  <section class="panel stack today" tabindex="-1">
    <h2>"Today: {@todays.size.with_noun("visit", "visits")}"</h2>
    if @todays.is_empty() {
      <p class="muted">
        if @is_quiet {
          "Today counts in the averages, as a zero."
        } else {
          "Until there's an entry, today is left out of the averages."
        }
      </p>
      <label>
        <input
          type="checkbox"
          checked={@is_quiet}
          on.change={await tallying.set_quiet(wall_clock.today, checked)}
        />
        "We kept the tally today, and nobody asked"
      </label>
    } else {
      <ul class="list">
        for (id, visit) in @todays key id {
          <li>
            <time class="muted">{clock_text(visit.minute)}</time>
            <div>{visit.languages().join(" or ")}</div>
            <span
              class="badge"
              class.success={visit.was_helped}
              class.danger={not visit.was_helped}
            >
              if visit.was_helped { "Helped" } else { "Not helped" }
            </span>
            <button
              class="icon ghost small"
              aria-label="Remove {visit.language} at {clock_text(visit.minute)}"
              on.click={tallying.remove_entry(id)}
            >
              <Icon name={icons.x}/>
            </button>
          </li>
        }
      </ul>
    }
  </section>
}
