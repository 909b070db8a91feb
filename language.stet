// The helpline's languages, and the keys that choose them.

// A key of the phone, as its ASCII character.
pub type Key = u8

// There are more languages than digits, so the last three are chosen by 9 and then another key.
pub type Page = first | second

pub const second_page_key: Key = '9'

// A language has the same keys in every list, so that one recording can announce it anywhere, and a
// caller can press them ahead.
pub table Language | page: Page | key: Key {
  zulu             | :first     | '1'
  xhosa            | :first     | '2'
  afrikaans        | :first     | '3'
  english          | :first     | '4'
  sepedi           | :first     | '5'
  tswana           | :first     | '6'
  sotho            | :first     | '7'
  tsonga           | :first     | '8'
  swati            | :second    | '1'
  venda            | :second    | '2'
  ndebele          | :second    | '3'
}

pub fn language_for(page: Page, key: Key) -> Language? {
  // A language is chosen by its own keys, and by no others.
  claim every language: Language {
    (result == language) == (language.page == page and language.key == key)
  }

  for language in Language.all {
    if language.page == page and language.key == key { return language }
  }

  none
}
