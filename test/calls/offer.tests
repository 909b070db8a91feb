// What the offer says, and when it's worked out again.

import /helpline { answered, closed_offer, hold, off_duty_offer, offer, short_of_agents }
import /language { Language }
import /plan { Phrase }
import /test_plans { general, grants, health }

test "the offer comes round after the music, and silence goes on waiting" {
  var call = answered()
  _ = call.dial("121")
  expect call.finish() == offer
  expect call.stay_silent() == offer
  expect call.stay_silent() == hold
  expect call.finish() == offer
  expect call.stay_silent() == hold
}

test "an agent who comes free in another language is in the next offer" {
  var call = answered()
  _ = call.dial("121")
  expect call.staff([(health, :sotho)]) == ""
  expect call.finish() == "{offer} zulu.other_language_option"
  expect call.dial("3") == "stop; sotho zulu.menu_help"
}

test "a silence repeats the offer with the languages that it had" {
  var call = short_of_agents()
  _ = call.staff([(health, :sotho)])
  _ = call.stay_silent()
  expect call.dial("3") == "stop; english venda zulu.menu_help"
  expect call.dial("7") == "stop; tone zulu.invalid_choice"
}

test "# makes the offer again, with the languages that are free by then" {
  var call = short_of_agents()
  _ = call.staff([(health, :sotho)])
  expect call.dial("#3") == "stop; sotho zulu.menu_help"
  expect call.dial("4") == "stop; tone zulu.invalid_choice"
}

test "a caller whose language isn't on duty is offered all that are, busy or free" {
  var call = answered(each([], [Phrase.all_busy]))
  queue = each(health, general)
  call.roster([(queue, :venda), (grants, :zulu), (queue, :venda), (queue, :xhosa)])
  _ = call.staff([(queue, :english), (grants, :sotho)])
  expect call.dial("12") == "stop; {off_duty_offer}"
  expect call.dial("3") == "stop; xhosa english venda zulu.menu_help"
  expect call.dial("2") == "stop; {hold}"

  // The language that they accepted is on duty, but their own still isn't.
  expect call.finish() == off_duty_offer
  language = each(Language.zulu, :xhosa)
  expect call.staff([(queue, language)]) == "stop; agent(1) of {queue} in {language} [0:2]"
}

test "a caller whose language is on duty isn't offered a busy one" {
  var call = answered()
  call.roster([(health, :zulu), (health, :english)])
  expect call.dial("12") == "stop; {offer}"
  _ = call.staff([(health, :sotho)])
  expect call.dial("#3") == "stop; sotho zulu.menu_help"
}

test "an offer does without the recordings that are missing, and 1 still waits" {
  cases: List<(List<Language>, List<Phrase>, Text)> = [
    ([], [:all_busy, :not_on_duty], closed_offer),
    ([], [:closed], "zulu.not_on_duty zulu.callback_option"),
    ([], [:callback_booked], "zulu.closed"),
    ([], [:closed, :not_on_duty], "zulu.callback_option"),
    ([], [:closed, :not_on_duty, :callback_option], hold),
    ([:english], [:other_language_option], "zulu.not_on_duty zulu.callback_option"),
    ([:english], [:not_on_duty], "zulu.callback_option zulu.other_language_option"),
    ([:english], [:not_on_duty, :callback_option], "zulu.other_language_option"),
    ([:english], [:not_on_duty, :callback_option, :other_language_option], hold),
    ([:zulu], [:all_busy], hold),
  ]
  (on_duty, missing, heard) = each(cases)

  var call = answered(missing)
  call.roster(on_duty.map(language => (health, language)))
  expect call.dial("12") == "stop; {heard}"
  expect call.dial("1") == "stop; {hold}"
  expect call.dial("2").contains("callback") == heard.contains("callback")
}

test "a new roster changes neither the offer nor its keys, until it's worked out again" {
  var call = answered([:all_busy])
  call.roster([(health, :english)])
  _ = call.dial("12")
  call.roster([(health, :zulu)])
  expect call.stay_silent() == off_duty_offer
  match each("2", "3", "#") {
    "2" => expect call.dial("2") == "stop; callback(zulu.callback_booked) of 13 in zulu [0:2]"
    "3" => expect call.dial("3") == "stop; english zulu.menu_help"
    else => {
      expect call.dial("#") == "stop; {hold}"
      expect call.dial(each("2", "3")) == "stop; tone zulu.invalid_choice"
    }
  }
}

test "closing doesn't hang up on a caller who goes on waiting" {
  var call = answered()
  _ = call.dial("121")
  call.roster([])
  expect call.finish() == closed_offer
  expect call.stay_silent() == closed_offer
  for _ in 0..3 {
    expect call.stay_silent() == hold
    expect call.finish() == closed_offer
  }

  expect call.staff([(health, :zulu)]) == "stop; agent(1) of 13 in zulu [0:2]"
}
