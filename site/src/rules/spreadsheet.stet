// The entries as a CSV file.
import csv
import ./history { History }
import ./visits { Visit }
import ./week { time_of }

pub fn spreadsheet_of(visits: [Visit], rosters: History) -> Text {
  var writer = csv.Writer.for_people(',')
  writer.write_row(["Date", "Time", "Language", "Second language", "Helped", "Covered"])
  for visit in visits.sorted_by(it => (it.date.day_number(), it.minute)) {
    second: Text = if visit.second is some(language) { language } else { "" }
    helped: Text = if visit.was_helped { "yes" } else { "no" }
    covered: Text = if rosters.covered(visit) { "yes" } else { "no" }
    clock = "{time_of(visit.minute)}"
    writer.write_row(["{visit.date}", clock, visit.language, second, helped, covered])
  }

  // Excel needs this mark to read the file as UTF-8.
  "\u{feff}{writer.take_text()}"
}
