// The form that renames a language, or joins two.
import widgets/dialog
import widgets/toasts
import ../rules/renaming { Renaming }
import ../rules/spelling { in_alphabetical_order }
import ../state/book
import ../state/findings
import ../state/naming

pub view RenameForm() {
  var wanted = ""
  var typed = ""
  var problem: Text? = none
  live choices = in_alphabetical_order(book.known_languages)

  // Another tab may have renamed it since it was picked.
  live picked = @choices.first_where(it => it == @wanted)

  fn rename() {
    @problem = none
    from = copy (@picked else return)
    renaming = Renaming(from, @typed, book.known_languages) catch refusal {
      @problem = refusal.message
      return
    }

    if renaming.is_join and not await confirm_join(renaming) { return }
    was_renamed = (await naming.rename_language(renaming)) catch refusal {
      @problem = refusal.reason
      return
    }

    if not was_renamed { return }
    findings.keep_focus_through(renaming)
    (@wanted, @typed) = ("", "")
    toasts.show("{if renaming.is_join { "Joined" } else { "Renamed" }} {from} to {renaming.to}.")
  }

  <form class="panel stack" on.submit={await rename()}>
    <h2>"Rename a language, or join two"</h2>
    <div class="fields">
      <label>
        "Language to rename"
        <select value={@picked else ""} on.change={(@wanted, @problem) = (value, none)}>
          <option value="">"Pick one"</option>
          for language in @choices { <option value={language}>{language}</option> }
        </select>
      </label>
      <label>"New name" <input autocomplete="off" value={edit @typed}/></label>
      <button disabled={@picked is none}>"Rename"</button>
    </div>
    if @problem is some(message) { <p class="alert danger" role="alert">{message}</p> }
    <p class="footnote">
      "The new name goes on the buttons, on entries of any date and on every roster. "
      "To join two languages, give one the other's name."
    </p>
  </form>
}

fn confirm_join(renaming: Renaming) -> Bool {
  entries = renaming.count_named(book.entries.values()).with_noun("entry", "entries")
  await dialog.confirm(
    "Join {renaming.from} to {renaming.to}?",
    "{entries}, of all dates, will name {renaming.to} first or second. This can't be undone.",
    accept: "Join them",
    is_destructive: true,
  )
}
