// The shifts that a change alters, for each person whom it touches.
import fields
import extra/data_table
import ../rules/roster { Person }
import ../rules/week { Weekday }
import ../rules/wording { span_text }

data Row { id: Text, name: Text }

Row is fields.Fields

pub view ShiftsMoved(before: [Person], after: [Person]) {
  live everyone = before + after.filter(person => not before.any(it => it.id == person.id))
  live rows = @everyone
    .filter(
      it => not (own_shifts(it.id, before, after) + own_shifts(it.id, after, before)).is_empty()
    )
    .map(it => Row { id: it.id, name: it.name })
  live columns = [
    data_table.column("name", "Person", sortable: false, cell_class: "wrap"),
    data_table.column("before", "Before", cell_class: "wrap", has_data: false),
    data_table.column("after", "After", cell_class: "wrap", has_data: false),
  ]
  live table = data_table.table(@rows, row => row.id, @columns)

  <div class="moved">
    <data_table.Table table={@table} label="Shifts before and after" cards={false}>
      view cell(row, field) {
        match field {
          "before" => <Shifts id={row.id} staff={before} other={after}/>
          "after" => <Shifts id={row.id} staff={after} other={before}/>
          else => <b>{row.name}</b>
        }
      }
    </data_table.Table>
    if @table.page_count > 1 { <data_table.Footer table={@table}/> }
  </div>
}

// The person's shifts on the `staff` roster, apart from those that they have on the `other` too.
fn own_shifts(id: Str, staff: [Person], other: [Person]) -> List<(Weekday, Text)> {
  person = staff.first_where(it => it.id == id) else return []
  Weekday.all.filter_map(day => {
    (from, to) = try person.hours_on(day)
    if other.any(it => it.id == id and it.hours_on(day) == person.hours_on(day)) { return none }
    some((day, span_text(from, to)))
  })
}

view Shifts(id: Str, staff: [Person], other: [Person]) {
  shifts = own_shifts(id, staff, other)

  for (day, hours) in shifts key day {
    <div>"{day.short} "<span class="hours">{hours}</span></div>
  }
  if not staff.any(it => it.id == id) {
    <span class="muted">"Not on the roster"</span>
  } else if shifts.is_empty() {
    <span class="muted">"Off"</span>
  }
}
