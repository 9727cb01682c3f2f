// The form for one person's name, languages and shifts.
import time { Date }
import widgets/dialog
import ../rules/person_draft { DayDraft, Mistake, PersonDraft }
import ../rules/roster { Person }
import ../rules/week { Weekday }
import ../state/book
import ../state/staffing
import ../state/wall_clock
import ./language_field { LanguageField }
import ./start_field { StartField, no_start, too_early_text }

pub view PersonDialog(person: Person, on.close) {
  var draft = PersonDraft(person)
  var problem: Text? = none
  var wants_date = not book.rosters.changes.is_empty()
  var start: Date? = book.rosters.usual_start(wall_clock.today)
  live is_dated = @wants_date or not book.rosters.changes.is_empty()
  live is_new = not book.staff.any(other => other.id == person.id)
  live title: Text = if @is_new { "A new person" } else { "{person.name}'s week" }

  // This is none for "From the beginning".
  fn chosen_start() -> Date? {
    if not @is_dated { return none }
    some(@start else fail Mistake { message: no_start })
  }

  fn save() {
    (edited, from) = (@draft.to_person(), chosen_start()) catch mistake {
      @problem = mistake.message
      return
    }

    outcome = (await staffing.save_person(person, edited, from)) else return
    match outcome {
      :saved => await on.close()
      :name_taken => @problem = "Someone else has that name. Add an initial to tell them apart."
      :too_early(latest) => @problem = too_early_text(latest)
    }
  }

  fn remove() {
    from = chosen_start() catch mistake {
      @problem = mistake.message
      return
    }

    if book.rosters.blocked_by(from) is some(latest) {
      @problem = too_early_text(latest)
      return
    }

    await staffing.remove_person(person, from)
    await on.close()
  }

  <dialog.AlertDialog class="person" aria-label={@title} on.close={on.close()}>
    <form on.submit={await save()}>
      <h2>{@title}</h2>
      <label>"Name" <input maxlength="30" autocomplete="off" value={edit @draft.name}/></label>
      <LanguageField
        id="spoken"
        label="Languages they can help in"
        chosen={@draft.languages}
        on.change={@draft.languages = value}
      />
      <div>
        for day in Weekday.all {
          // allow(old-index): The days of the week never move.
          <DayFields day={day} shift={edit @draft.days[Int(day)]}/>
        }
      </div>
      <p class="footnote">
        "Pin a shift that can't move, and no swap will touch it. Names, languages and pins aren't dated."
      </p>
      <fieldset class="when">
        <legend>
          {if @is_new { "When they join" } else { "When new shifts begin, or they leave" }}
        </legend>
        if book.rosters.changes.is_empty() {
          <label>
            <input
              type="radio"
              name="when"
              checked={not @wants_date}
              on.change={@wants_date = false}
            />
            "From the beginning"
          </label>
          <label>
            <input type="radio" name="when" checked={@wants_date} on.change={@wants_date = true}/>
            "From a day"
          </label>
        }
        if @is_dated { <StartField start={edit @start}/> }
      </fieldset>
      if @problem is some(message) { <p class="alert danger" role="alert">{message}</p> }
      <footer>
        if not @is_new {
          <button type="button" class="ghost remove" on.click={await remove()}>"Remove"</button>
        }
        <button type="button" on.click={on.close()}>"Cancel"</button>
        <button class="primary">"Save"</button>
      </footer>
    </form>
  </dialog.AlertDialog>
}

view DayFields(day: Weekday, edit shift: DayDraft) {
  <div class="day">
    <label><input type="checkbox" checked={edit @shift.is_working}/>{day.label}</label>
    if @shift.is_working {
      <input type="time" aria-label="{day.label} start" value={edit @shift.from}/>
      <input type="time" aria-label="{day.label} end" value={edit @shift.to}/>
      <label>
        <input type="checkbox" aria-label="Pin {day.label}" checked={edit @shift.is_pinned}/>"Pin"
      </label>
    }
  </div>
}
