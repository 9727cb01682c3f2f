// The weekly roster, the languages that have a button at the counter, and their names.
import fields
import icons { Icon }
import page
import extra/data_table
import ../parts/heading { NotStarted }
import ../parts/language_field { LanguageField }
import ../parts/person_dialog { PersonDialog }
import ../parts/rename_form { RenameForm }
import ../rules/roster { Person, Shift }
import ../rules/week { Weekday }
import ../rules/wording { hours_text, span_text }
import ../state/book
import ../state/naming

data Row { id: Text, name: Text, minutes: Int }

Row is fields.Fields

pub view Roster() {
  var editing: Person? = none
  live rows = book.staff.map(it => Row { id: it.id, name: it.name, minutes: it.weekly_minutes() })
  live columns = [data_table.column("name", "Person", cell_class: "wrap")][..]
    + Weekday.all.map(day => data_table.column(day.name, day.short, has_data: false))
    + [data_table.column("minutes", "Hours")]
  live table = data_table.table(@rows, row => row.id, @columns, default_sort: "name")

  <header class="heading">
    <hgroup>
      <h1>"The weekly roster"</h1>
      <p>"Who is at the counter in a usual week. Choose a name to change it."</p>
    </hgroup>
    <button
      class="primary"
      on.click={@editing = Person { id: page.uuid(), name: "", languages: [], week: [none; 7] }}
    >
      <Icon name={icons.plus}/>"Add a person"
    </button>
  </header>
  <NotStarted subject="These shifts go"/>
  <div class="panel">
    <data_table.Table
      table={@table}
      label="Shifts"
      empty="Nobody yet. Add everyone at the counter, even those who speak only English, since they can swap too."
    >
      view cell(row, field) {
        person = book.staff.first_where(it => it.id == row.id) else return
        if Weekday.from_name(field) is some(day) {
          <ShiftCell shift={person.shift_on(day)}/>
        } else if field == "name" {
          <div class="who">
            <button class="link" aria-label="Edit {person.name}" on.click={@editing = person}>
              {person.name}
            </button>
            <small class="muted">{person.languages.join(", ")}</small>
          </div>
        } else {
          {hours_text(row.minutes)}
        }
      }
    </data_table.Table>
    if @table.page_count > 1 { <data_table.Footer table={@table}/> }
  </div>
  <section class="panel stack">
    <h2>"Buttons at the counter"</h2>
    <LanguageField
      id="offered"
      label="Languages that customers ask for"
      chosen={book.branch.languages}
      on.change={await naming.choose_languages(value)}
    />
    <p class="footnote">"Taking a language off the counter keeps its past entries."</p>
  </section>
  <RenameForm/>
  if @editing is some(person) {
    <PersonDialog key={person.id} person={person} on.close={@editing = none}/>
  }
}

view ShiftCell(shift: Shift?) {
  if shift is some(hours) {
    <span class="shift">
      {span_text(hours.from, hours.to)}
      if hours.is_pinned {
        <span role="img" aria-label="pinned" data-tip="No swap will move this shift">
          <Icon name={icons.pin}/>
        </span>
      }
    </span>
  } else {
    <span class="muted">"off"</span>
  }
}
