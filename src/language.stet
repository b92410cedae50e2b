// The languages that a call can be made in.
import unicode

pub table Language | code: Str {
  english          | "en"
  spanish          | "es"
  french           | "fr"
  chinese          | "zh"
}

// Reads a language's English name or its code. Returns none if we can't call in that language.
pub fn Language.parse(text: Str) -> Language? {
  word = unicode.lower(unicode.trim(text))
  Language.all.first_where(language => word == language.name or word == language.code)
}

expect Language.parse(" Spanish ") == :spanish
expect Language.parse("ZH") == :chinese
expect Language.parse("Tagalog") is none
