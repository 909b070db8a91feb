// Booking a callback from the offer.

import /helpline { TestCall, answered, hold, offer }
import /plan { Phrase }
import /test_plans { lost_cards, two_menu_plan }

test "a callback carries the language and the answers, and can be chosen from hold too" {
  var call = answered()
  expect call.dial("112") == "stop; {offer}"
  expect call.dial(each("#2", "12"))
    == "stop; callback(zulu.callback_booked) of 12 in zulu [0:1 1:2]"
  expect call.queue() is none
}

test "a withheld number isn't offered a callback" {
  var call = TestCall(two_menu_plan(), false)
  _ = call.dial("12")
  expect call.report(:answered) == "zulu.all_busy"
  expect call.dial("2") == "stop; tone zulu.invalid_choice"
}

test "a callback that can't be explained can't be chosen" {
  var call = answered([each(Phrase.all_busy, :callback_option, :callback_booked)])
  expect not call.dial("12").contains("callback")
  expect call.dial("2") == "stop; tone zulu.invalid_choice"
}

test "a callback that couldn't be booked isn't offered again" {
  var call = answered()
  _ = call.dial("12")
  _ = call.finish()
  _ = call.dial("2")
  expect call.fail_transfer() == "zulu.all_busy"
}

test "the answers outlast a callback that couldn't be booked, silence and music" {
  var call = answered()
  _ = call.dial("112")
  _ = call.finish()
  _ = call.dial("2")
  expect call.fail_transfer() == "zulu.all_busy"
  _ = call.stay_silent()
  expect call.stay_silent() == hold
  _ = call.finish()
  expect call.staff([(lost_cards, :zulu)]) == "stop; agent(1) of 12 in zulu [0:1 1:2]"
}
