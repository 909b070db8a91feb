test language_for {
  :first, '1'  => some(:zulu)
  :first, '8'  => some(:tsonga)
  :first, '9'  => none
  :first, '0'  => none
  :second, '3' => some(:ndebele)
  :second, '4' => none
}

test "each of the eleven languages has keys of its own" {
  expect Language.all.size == 11
  for language in Language.all { expect language_for(language.page, language.key) == language }
}
