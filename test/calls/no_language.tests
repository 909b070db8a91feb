// Hold for a caller who hasn't chosen a language.

import /helpline { Prompt, TestCall, all_languages, answered, offer }
import /language { Language }
import /test_plans { general, two_menu_plan }

// A caller with no language who pressed 9 on hold, and has since been silent once. Two agents have
// come free, and are waiting for their second key.
fn paused_after_nine_on_hold() -> TestCall {
  var call = answered()
  _ = call.dial("0")
  expect call.handle(:key('9')) is [_, :play(Prompt { expects_key: true, .. })]
  expect call.staff([(general, :english), (general, :venda)]) == ""
  expect call.stay_silent() == "swati venda ndebele"
  call
}

test "a caller on hold with no language hears the languages and music, with no silence timer" {
  var call = answered()
  expect call.dial(each("0", "90", "00", "0#")) == "stop; {all_languages} music"
  expect call.finish() == "{all_languages} music"
  expect call.handle(:finished(call.turn())) is [:play(Prompt { expects_key: false, .. })]
  expect call.dial("A") == "stop; tone"
  expect call.dial("1") == ""
  expect call.finish() == "{all_languages} music"
}

test "a language that's chosen on hold counts, and the menus aren't asked" {
  var call = answered()
  _ = call.stay_silent()
  _ = call.stay_silent()
  (key, language) = each(("1", Language.zulu), ("2", Language.xhosa), ("8", Language.tsonga))
  expect call.dial(key) == "stop; {language}.all_busy {language}.callback_option"
  expect call.staff([(general, :afrikaans)]) == ""
  expect call.staff([(general, language)]) == "stop; agent(1) of 10 in {language} []"
}

test "a 9 on hold with no language asks for the second key, and an agent waits for that" {
  var call = paused_after_nine_on_hold()
  expect call.dial("2") == "stop; agent(2) of 10 in venda []"
}

test "a caller who stays silent after a 9 on hold gets an agent in any language" {
  var call = paused_after_nine_on_hold()
  expect call.stay_silent() == "agent(1) of 10 in any language []"
}

test "a language's key that's held behind a 0 chooses it" {
  var call = TestCall(two_menu_plan(), true)
  _ = call.dial("01")
  expect call.report(:answered) == offer
}
