// The form for one person's name, languages and shifts.
import widgets/dialog
import ../rules/person_draft { DayDraft, PersonDraft }
import ../rules/roster { Person }
import ../rules/week { Weekday }
import ../state/book
import ./language_field { LanguageField }

pub view PersonDialog(person: Person, on.close) {
  var draft = PersonDraft(person)
  var problem: Text? = none
  live is_new = not book.staff.any(other => other.id == person.id)
  live title: Text = if @is_new { "A new person" } else { "{person.name}'s week" }

  fn save() {
    edited = @draft.to_person() catch mistake {
      @problem = mistake.message
      return
    }

    was_saved = (await book.save_person(person, edited)) else return
    if was_saved {
      await on.close()
    } else {
      @problem = "Someone else has that name. Add an initial to tell them apart."
    }
  }

  <dialog.AlertDialog class="person" aria-label={@title} on.close={on.close()}>
    <form on.submit={await save()}>
      <h2>{@title}</h2>
      <label>"Name" <input maxlength="30" autocomplete="off" value={edit @draft.name}/></label>
      <LanguageField
        id="spoken"
        label="Languages they can help in"
        chosen={@draft.languages}
        on.change={@draft.languages = value}
      />
      <div>
        for day in Weekday.all {
          // allow(old-index): The days of the week never move.
          <DayFields day={day} shift={edit @draft.days[Int(day)]}/>
        }
      </div>
      <p class="footnote">"Pin a shift that can't move, and no swap will touch it."</p>
      if @problem is some(message) { <p class="alert danger" role="alert">{message}</p> }
      <footer>
        if not @is_new {
          <button
            type="button"
            class="ghost remove"
            on.click={
              await book.remove_person(person)
              await on.close()
            }
          >
            "Remove"
          </button>
        }
        <button type="button" on.click={on.close()}>"Cancel"</button>
        <button class="primary">"Save"</button>
      </footer>
    </form>
  </dialog.AlertDialog>
}

view DayFields(day: Weekday, edit shift: DayDraft) {
  <div class="day">
    <label><input type="checkbox" checked={edit @shift.is_working}/>{day.label}</label>
    if @shift.is_working {
      <input type="time" aria-label="{day.label} start" value={edit @shift.from}/>
      <input type="time" aria-label="{day.label} end" value={edit @shift.to}/>
      <label>
        <input type="checkbox" aria-label="Pin {day.label}" checked={edit @shift.is_pinned}/>"Pin"
      </label>
    }
  </div>
}
