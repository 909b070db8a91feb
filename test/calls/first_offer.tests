// Keys that were meant for the menus never answer the first offer.

import /helpline { TestCall, answered, hold, offer, sotho_hold }
import /test_plans {
  general, grants, health, one_language_plan, phrases_without, two_menu_plan, two_menus,
}

test "a key that's repeated during a notice doesn't book a callback that was never offered" {
  var call = answered(has_notices: true)
  _ = call.dial("12" + each("2", "12", "02", "#2", "*12"))
  expect call.finish() == "tone zulu.invalid_choice"
  expect call.finish() == hold
  expect call.finish() == offer
  expect call.dial("2") == "stop; callback(zulu.callback_booked) of 13 in zulu [0:2]"
}

test "held keys don't accept a language that was never offered" {
  var call = TestCall(two_menu_plan(), true)
  _ = call.staff([(health, :afrikaans)])
  _ = call.dial("1233")
  expect call.report(:answered) == "tone zulu.invalid_choice"
  expect call.finish() == hold
  expect call.finish() == "{offer} zulu.other_language_option"
  expect call.dial("3") == "stop; afrikaans zulu.menu_help"
  _ = call.finish()
  expect call.dial("3") == "agent(1) of 13 in afrikaans [0:2]"
}

test "a held key doesn't answer an offer that has no opening" {
  var call = answered([:not_on_duty], has_notices: true)
  call.roster([(health, :english)])
  _ = call.dial("12" + each("2", "34"))
  expect call.finish() == "tone zulu.invalid_choice"
  expect call.finish() == hold
  expect call.finish() == "zulu.callback_option zulu.other_language_option"
  expect call.dial("3") == "stop; english zulu.menu_help"
}

test "an announcement doesn't let a held key answer an offer that never played" {
  var call = answered(has_notices: true)
  _ = call.dial("7212")
  expect call.finish() == "sotho.announcement"
  expect call.finish() == "tone sotho.invalid_choice"
}

test "keys that were meant for a menu which can't be spoken don't answer the offer" {
  var call = answered([:question(1), :not_recorded])
  _ = call.staff([(grants, :english)])
  heard = "11{each("2", "34")}".bytes.map(key => call.report(:key(key)))
  expect heard[2] == "stop; tone zulu.invalid_choice"
  expect call.finish() == hold
  expect call.finish() == "{offer} zulu.other_language_option"
}

test "a caller whose menu can't be spoken hears the offer after the music" {
  var call = answered([:question(1), :not_recorded])
  expect call.dial("11") == "stop; {hold}"
  expect call.finish() == offer
  expect call.dial("2") == "stop; callback(zulu.callback_booked) of 11 in zulu [0:1]"
}

test "a caller whose menu can't be spoken hears music before the offer, even if a transfer fails" {
  // Only menu 0 has a notice.
  menus = [two_menus(has_notices: true)[0], two_menus(has_notices: false)[1]]
  recorded = phrases_without([:question(1), :not_recorded, :not_on_duty, :closed])
  var call = TestCall(one_language_plan(menus, :venda, recorded), true)
  _ = call.staff([(grants, :venda)])
  _ = call.report(:answered)
  _ = call.dial("92")
  _ = call.finish()
  expect call.dial("1") == "stop; agent(1) of 11 in venda [0:1]"
  expect call.fail_transfer() == "venda.please_hold music"
  expect call.dial("2") == "stop; tone venda.invalid_choice"
  expect call.finish() == "venda.please_hold music"
  expect call.finish() == "venda.all_busy venda.callback_option"
}

test "a first offer that's put off has the announcement before its hold, and the cover worked out" {
  var call = answered(has_notices: true)
  _ = call.staff([(health, :sotho)])
  _ = call.dial("7")
  _ = call.finish()
  heard = match each("failed transfer", "silence", "apology") {
    "failed transfer" => {
      _ = call.dial("2")
      call.roster([(general, :sotho)])
      call.fail_transfer()
    }
    "silence" => {
      _ = (call.dial("1"), call.finish(), call.stay_silent())
      call.roster([(general, :sotho)])
      call.stay_silent()
    }
    else => {
      _ = call.dial("112")
      expect call.finish() == "tone sotho.invalid_choice"
      call.roster([(general, :sotho)])
      call.finish()
    }
  }

  expect heard == "sotho.announcement" and call.queue() == general
  expect call.finish() == sotho_hold
  expect call.finish() == "sotho.all_busy sotho.callback_option"
}
