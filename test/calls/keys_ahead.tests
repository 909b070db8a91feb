// Keys that are pressed ahead, and what clears or drops them.

import /helpline { TestCall, answered }
import /language { Language }
import /test_plans { grants, health, lost_cards, two_menu_plan }

test "keys pressed before the line is picked up skip their menus" {
  var call = TestCall(two_menu_plan(), true)
  expect call.dial("41") == ""
  expect call.report(:answered) == "english.question(1) english.menu_help"
}

test "keys wait for each notice, and are then used once and in order" {
  var call = answered(has_notices: true)
  _ = call.staff([(grants, :zulu), (lost_cards, :zulu)])
  expect call.dial("1") == "stop; zulu.notice(0)"
  expect call.dial("12") == ""
  expect call.report(:silence(call.turn())) == ""
  expect call.finish() == "zulu.notice(1)"
  expect call.report(:finished(call.turn() - 1)) == ""
  expect call.finish() == "agent(2) of 12 in zulu [0:1 1:2]"
}

test "an invalid choice clears the keys that were held behind it" {
  var call = answered(has_notices: true)
  _ = call.dial(each("1712", "170"))
  expect call.finish() == "tone zulu.invalid_choice"
  expect call.finish() == "zulu.question(0) zulu.menu_help"
  expect call.flow().answers.is_empty()
}

test "keys that follow an invalid choice are dropped until the apology is over" {
  var call = answered()
  expect call.dial("1" + each("7", "A")) == "stop; tone zulu.invalid_choice"
  expect call.dial("12*#") == ""
  expect call.report(:silence(call.turn())) == ""
  expect call.finish() == "zulu.question(0) zulu.menu_help"
  expect call.dial("1") == "stop; zulu.question(1) zulu.menu_help"
}

test "keys that are left at a transfer don't come back if it fails" {
  var call = TestCall(two_menu_plan(), true)
  _ = call.staff([(health, :zulu)])
  _ = call.dial("12*")
  expect call.report(:answered) == "agent(1) of 13 in zulu [0:2]"
  _ = call.dial("4")
  _ = call.fail_transfer()
  expect call.flow().held_keys.is_empty() and call.flow().language == Language.zulu
}
