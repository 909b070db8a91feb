// Choosing a language, and changing it later.

import /helpline { all_languages, answered, offer }
import /test_plans { grants, health, lost_cards }

test "the last three languages take 9 first, and a second 9 does no harm" {
  var call = answered()
  expect call.dial(each("9", "99")) == "stop; swati venda ndebele"
  expect call.dial("2") == "stop; venda.question(0) venda.menu_help"
}

test "a long pause between 9 and 2 still chooses Tshivenda" {
  var call = answered()
  _ = call.dial("9")
  expect call.stay_silent() == "swati venda ndebele"
  expect call.dial("2") == "stop; venda.question(0) venda.menu_help"
}

test "an invalid language gets a tone, and then the whole list" {
  var call = answered()
  expect call.dial("94") == "stop; tone"
  expect call.finish() == "greeting {all_languages}"
}

test "an invalid language leaves the caller in the one that they had" {
  var call = answered()
  expect call.dial("1*94") == "stop; tone zulu.invalid_choice"
  expect call.finish() == all_languages
  expect call.dial("0") == "stop; {offer}"
}

test "a change of language returns to the same menu, and keeps the answers" {
  var call = answered()
  _ = call.staff([(lost_cards, :zulu), (lost_cards, :venda)])
  expect call.dial("11*") == "stop; {all_languages}"
  expect call.dial("92") == "stop; venda.question(1) venda.menu_help"
  expect call.dial("2") == "stop; agent(2) of 12 in venda [0:1 1:2]"
}

test "a caller on hold can change language, and isn't transferred until they have" {
  var call = answered()
  _ = call.dial("12*")
  expect call.staff([(health, :zulu), (health, :english)]) == ""
  expect call.queue() == health
  expect call.dial("4") == "stop; agent(2) of 13 in english [0:2]"
}

test "silence in the list of languages keeps the one that the caller had" {
  var call = answered()
  _ = call.staff([(grants, :english), (grants, :zulu)])
  _ = call.dial("11*")
  _ = call.stay_silent()
  expect call.stay_silent() == "agent(2) of 11 in zulu [0:1]"
}
