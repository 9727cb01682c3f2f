import ./fixtures { asked }

test "a customer who accepts two languages is counted once, under the first" {
  counts = count_by_language([
    asked("2027-01-04 10:00", "Cantonese", second: "Mandarin"),
    asked("2027-01-04 10:00", "Cantonese"),
    asked("2027-01-05 11:00", "Tamil", second: "Cantonese"),
  ])

  expect counts.map((language, count) => "{language} {count}") == ["Cantonese 2", "Tamil 1"]
}

test "a saved visit holds its time, its languages and its outcome, and nothing else" {
  saved = json.encode(asked("2027-01-04 10:00", "Urdu", second: "Punjabi"))
  expect saved
    == `{"date":"2027-01-04","minute":600,"language":"Urdu","second":"Punjabi","was_helped":false}`
  expect json.try_decode<Visit>(saved) is not none
  expect json.try_decode<Visit>(saved.replace("Punjabi", "Urdu")) is none
  expect json.try_decode<Visit>(saved.replace("600", "1440")) is none
}
