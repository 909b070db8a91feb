// The announcement that comes before hold.

import /helpline {
  Prompt, TestCall, all_languages, describe, offered_in_sotho, sotho_callback, sotho_hold,
  sotho_list,
}
import /language { Language }
import /plan { Phrase }
import /test_plans { general, health, one_language_plan, two_menus }

// IsiZulu has these phrases, and the other languages have just their names.
fn answered_with_only(recorded: [Phrase]) -> TestCall {
  var call = TestCall(one_language_plan(two_menus(false), :zulu, recorded), true)
  _ = call.report(:answered)
  call
}

test "the announcement comes before the first hold, by whichever key, and never again" {
  var call = offered_in_sotho()
  expect call.dial(each("1", "0", "50", "30", "36")) == "stop; sotho.announcement"
  expect call.finish() == sotho_hold
  expect call.finish() == "sotho.all_busy sotho.callback_option"
  expect call.dial(each("1", "*71")) == "stop; {sotho_hold}"
}

test "silence leads to the announcement, which has no silence timer" {
  var call = offered_in_sotho()
  _ = call.stay_silent()
  expect call.handle(:silence(call.turn())) is [_, :play(Prompt { expects_key: false, .. })]
  expect call.report(:silence(call.turn())) == ""
  expect call.finish() == sotho_hold
}

test "a caller whose menu or offer can't be spoken hears the announcement too" {
  (recorded, keys) =
    each(([Phrase.announcement, :all_busy], "1"), ([Phrase.announcement, :question(0)], "12"))
  var call = answered_with_only(recorded)
  expect call.dial(keys) == "stop; zulu.announcement"
  expect call.finish() == "music"
}

test "an apology leads to the announcement if there's no longer an offer to make" {
  var call = answered_with_only([:announcement, :question(0), :all_busy])
  expect call.dial("127") == "stop; tone"
  call.roster([])
  expect call.finish() == "zulu.announcement"
}

test "neither end of the announcement has the offer or the cover worked out" {
  var call = offered_in_sotho()
  call.roster([(general, :english)])
  expect call.dial("1") == "stop; sotho.announcement" and call.queue() == health
  expect call.finish() == sotho_hold and call.queue() == health
  expect call.dial("3") == "stop; {sotho_list}"
}

test "an agent interrupts the announcement, which is still owed if the transfer fails" {
  var call = offered_in_sotho()
  _ = call.dial("36" + each("", "2", "*4"))
  announcement = call.turn()
  language = each(Language.sotho, :tswana)
  expect call.staff([(health, :zulu)]) == ""
  expect call.staff([(health, language)]) == "stop; agent(1) of 13 in {language} [0:2]"
  expect call.report(:finished(announcement)) == ""
  expect call.fail_transfer() == "sotho.all_busy sotho.callback_option"
  expect call.dial("1") == "stop; sotho.announcement"
  expect call.finish() == sotho_hold
}

test "keys wait for the announcement, and then work as they do on hold" {
  (keys, heard) = each(
    ("0", sotho_hold),
    ("*", all_languages),
    ("#", "sotho.all_busy sotho.callback_option"),
    ("2", sotho_callback),
    ("3", sotho_list),
    ("52", "tone sotho.invalid_choice"),
  )

  var call = offered_in_sotho()
  _ = call.dial("1")
  for key in keys.bytes { expect call.report(:key(key)) == "" }
  expect call.finish() == heard
}

test "a new language has its own announcement, which the remaining keys wait for" {
  var call = offered_in_sotho()
  _ = call.dial("1*60*71")
  expect call.finish() == "tswana.announcement"
  expect call.finish() == sotho_hold
}

test "any four keys in the announcement end where they would on hold, up to one that's ignored" {
  var hasty = offered_in_sotho()
  _ = hasty.staff([(health, :afrikaans)])
  _ = hasty.stay_silent()
  expect hasty.stay_silent() == "sotho.announcement"
  var patient = copy hasty
  var heard = patient.finish(), has_stopped = false
  for _ in 0..4 {
    key = each("123*#".bytes)
    expect hasty.report(:key(key)) == ""
    if has_stopped { continue }
    match patient.handle(:key(key)).last() {
      some(last) => heard = describe([last])
      none => has_stopped = true
    }
  }

  expect hasty.finish() == heard
  expect hasty.staff([(health, :xhosa)]) == patient.staff([(health, :xhosa)])
}
