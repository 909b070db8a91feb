// Accepting another language from the offer.

import /helpline { answered, hold, short_of_agents }
import /plan { Phrase }
import /test_plans { health }

test "a caller can accept a language that has a free agent in their queue" {
  var call = short_of_agents()
  expect call.dial("3") == "stop; english venda zulu.menu_help"
  expect call.dial("4") == "stop; agent(3) of 13 in english [0:2]"
}

test "a language whose keys begin with 9 is accepted by both of them" {
  var call = short_of_agents()
  expect call.dial("39") == "stop; venda zulu.menu_help"
  expect call.dial("2") == "stop; agent(1) of 13 in venda [0:2]"
}

test "a language that wasn't offered can't be accepted" {
  var call = short_of_agents()
  expect call.dial(each("31", "32", "391")) == "stop; tone zulu.invalid_choice"
  expect call.finish() == "english venda zulu.menu_help"
}

test "another language can't be chosen if it can't be offered" {
  var call = answered([each(Phrase.all_busy, :other_language_option)])
  _ = call.staff([(health, :english)])
  expect call.dial("123") == "stop; tone zulu.invalid_choice"
}

test "0 in the list of other languages accepts none of them" {
  var call = short_of_agents()
  expect call.dial("30") == "stop; {hold}"
  expect call.staff([(health, :english)]) == ""
}

test "silence in the list of other languages accepts none of them" {
  var call = short_of_agents()
  _ = call.dial("3")
  _ = call.stay_silent()
  expect call.stay_silent() == hold
  expect call.staff([(health, :english)]) == ""
}

test "if the offered agent is taken, the caller waits for either language, and prefers their own" {
  var call = short_of_agents()
  _ = call.staff([])
  expect call.dial("34") == "stop; {hold}"
  expect call.staff([(health, :venda)]) == ""
  expect call.staff([(health, :english), (health, :zulu)]) == "stop; agent(2) of 13 in zulu [0:2]"
  expect call.fail_transfer() == "agent(1) of 13 in english [0:2]"
}

test "choosing a language with * withdraws the one that was accepted" {
  var call = short_of_agents()
  _ = call.staff([])
  _ = call.dial("34*1")
  expect call.staff([(health, :english)]) == ""
}
