import ./fixtures { asked }

test "a spreadsheet is marked as UTF-8, and a language in it is never a formula" {
  expect spreadsheet_of([asked("2027-02-22 10:00", "=1+1")], History { staff: [] }).replace(`"`, "")
    == "\u{feff}Date,Time,Language,Second language,Helped,Covered\r\n2027-02-22,10:00:00,'=1+1,,no,no\r\n"
}
