// When two names, of people or of languages, are one name.
import unicode

pub fn is_same_name(first: Str, second: Str) -> Bool {
  unicode.name_key(first) == unicode.name_key(second)
}

expect is_same_name("Inês", " INE\u{302}S ")
expect not is_same_name("Inês", "Ines") and not is_same_name("Mei", "Mei L")
