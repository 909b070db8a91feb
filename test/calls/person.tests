// Reaching a person by 0 or by silence.

import /helpline { Prompt, all_languages, answered, hold }
import /test_plans { general, grants, health }

test "0 leads to the person of whichever menu the caller is in" {
  var call = answered()
  _ = call.staff([(general, :english), (general, :zulu), (grants, :zulu)])
  (keys, expected) = each(
    ("0", "agent(1) of 10 in any language []"),
    ("90", "agent(1) of 10 in any language []"),
    ("10", "agent(2) of 10 in zulu []"),
    ("110", "agent(3) of 11 in zulu [0:1]"),
  )

  expect call.dial(keys) == "stop; {expected}"
}

test "0 in the offer holds, and keeps the queue that the caller chose" {
  var call = answered()
  expect call.dial("120") == "stop; {hold}"
  expect call.queue() == health
}

test "0 works even during an apology" {
  var call = answered()
  _ = call.staff([(general, :zulu)])
  expect call.dial("170") == "stop; agent(1) of 10 in zulu []"
}

test "one silence repeats the menu, and a second leads to a person" {
  var call = answered()
  _ = call.staff([(general, :zulu)])
  _ = call.dial("1")
  expect call.stay_silent() == "zulu.question(0) zulu.menu_help"
  expect call.stay_silent() == "agent(1) of 10 in zulu []"
}

test "a caller who never presses a key reaches a person" {
  var call = answered()
  expect call.stay_silent() == "greeting {all_languages}"
  expect call.stay_silent() == "{all_languages} music"
  expect call.staff([(general, :sotho)]) == "stop; agent(1) of 10 in any language []"
}

test "a key starts the count of silences again, and makes the old timer stale" {
  var call = answered()
  _ = call.stay_silent()
  timer = call.turn()
  _ = call.dial("1")
  expect call.report(:silence(timer)) == ""
  expect call.stay_silent() == "zulu.question(0) zulu.menu_help"
}

test "the silence timer is asked for in a menu, and not on hold" {
  var call = answered()
  expect call.handle(:key('1')) is [_, :play(Prompt { expects_key: true, .. })]
  expect call.handle(:key('0')) is [_, :play(Prompt { expects_key: true, .. })]
  expect call.handle(:key('0')) is [_, :play(Prompt { expects_key: false, .. })]
  expect call.report(:silence(call.turn())) == ""
}
