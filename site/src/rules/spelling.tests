test "names that are drawn alike are one name, and a space still counts" {
  around = each("", " ", "\u{a0}")
  between = each(" ", "  ", "\t", "\u{a0}", " \u{a0} ")
  words: List<Text> = each(["Mei", "L"], ["Haitian", "Creole"], ["Langue", "des", "signes"])
  typed = "{around}{words.join(between)}{around}"
  expect is_same_name(typed, words.join(" ")) and not is_same_name(typed, words.join(""))
}
