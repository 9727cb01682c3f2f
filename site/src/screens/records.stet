// What all the figures come from: the days that were tallied, and every entry.
import fields
import icons { Icon }
import locale
import time { Date }
import extra/data_table { DataTable }
import ../parts/heading { PeriodHeading }
import ../parts/kept_days { KeptDays }
import ../parts/safekeeping { Safekeeping }
import ../rules/wording { clock_text }
import ../state/book
import ../state/tallying

data Row { id: Text, date: Date, minute: Int, language: Text, second: Text, outcome: Text }

Row is fields.Fields

pub view Records() {
  <PeriodHeading title="The records">
    "The days that count in the averages, and every entry that has been made."
  </PeriodHeading>
  <div class="records">
    <div class="stack"><KeptDays/><Safekeeping/></div>
    <Entries/>
  </div>
}

view Entries() {
  live rows = book.entries.map((id, visit) => Row {
    id,
    date: visit.date,
    minute: visit.minute,
    language: visit.language,
    second: if visit.second is some(second) { second } else { "" },
    outcome: if visit.was_helped { "Helped" } else { "Not helped" },
  })

  live columns = [
    data_table.column("date", "Date"),
    data_table.column("minute", "Time", searchable: false),
    data_table.column("language", "Language", filter: true),
    data_table.column("second", "Second"),
    data_table.column("outcome", "Outcome", filter: true),
    data_table.actions_column("Remove"),
  ]
  live table = data_table.table(@rows, row => row.id, @columns, default_sort: "-date,-minute")

  <section class="panel stack">
    <h2>"All entries"</h2>
    <DataTable table={@table} label="Entries" empty="There are no entries yet.">
      view cell(row, field) {
        match field {
          "date" => "{locale.date(row.date)}"
          "minute" => "{clock_text(row.minute)}"
          "actions" => <RemoveButton row={row}/>
          else => "{@table.cell_text(row, field)}"
        }
      }
    </DataTable>
  </section>
}

view RemoveButton(row: Row) {
  <button
    class="icon ghost small"
    aria-label="Remove {row.language} on {locale.date(row.date, :month_and_day)} at {clock_text(row.minute)}"
    on.click={tallying.remove_entry(row.id)}
  >
    <Icon name={icons.x}/>
  </button>
}
