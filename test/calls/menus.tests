// The plan's menus, their notices, and what happens when one isn't recorded.

import /flow { Answer }
import /helpline { TestCall, all_languages, answered }
import /test_plans { four_menu_plan, general, grants, phrases }

test "# repeats the menu" {
  var call = answered()
  expect call.dial("9#") == "stop; greeting {all_languages}"
  expect call.dial("11#") == "stop; zulu.question(1) zulu.menu_help"
}

test "going back to a menu withdraws the answers from there on" {
  var call = answered()
  expect call.dial("119") == "stop; zulu.question(0) zulu.menu_help"
  _ = call.dial("2")
  expect call.flow().answers == [Answer { menu: 0, key: '2' }]
}

test "going back to a later menu keeps the answers from before it" {
  var call = TestCall(four_menu_plan(), true)
  _ = call.report(:answered)
  _ = call.staff([(general, :zulu)])
  (keys, answers) = each(
    ("1117", "0:1 1:1 2:1"),
    ("1119", "0:1 1:1"),
    ("1118", "0:1"),
    ("11189", "0:1 1:9"),
    // Menu 1 was skipped, so going to it withdraws nothing.
    ("918", "0:9 2:1 3:8"),
    ("9181", "0:9"),
  )

  expect call.dial("1{keys}0") == "stop; agent(1) of 10 in zulu [{answers}]"
}

test "a notice is heard once in each language" {
  var call = answered(has_notices: true)
  _ = call.dial("1")
  _ = call.finish()
  expect call.dial("*1") == "stop; zulu.question(0) zulu.menu_help"
  expect call.dial("*2") == "stop; xhosa.notice(0)"
}

test "a question isn't asked without its notice" {
  var call = answered([:notice(0)], has_notices: true)
  expect call.dial("1") == "stop; zulu.not_recorded"
}

test "a notice is played even if its question is missing" {
  var call = answered([:question(0)], has_notices: true)
  expect call.dial("1") == "stop; zulu.notice(0)"
  expect call.finish() == "zulu.not_recorded"
}

test "a menu that isn't recorded is left to the caller, who may hear it in another language" {
  var call = answered([:question(1)])
  expect call.dial("11") == "stop; zulu.not_recorded"
  expect call.dial("*2") == "stop; xhosa.question(1) xhosa.menu_help"
  expect call.flow().answers == [Answer { menu: 0, key: '1' }]
}

test "a caller whose menu isn't recorded may have a person in their own language" {
  var call = answered([:question(1)])
  _ = call.staff([(grants, :english), (grants, :zulu)])
  expect call.dial("110") == "stop; agent(2) of 11 in zulu [0:1]"
}

test "a language with nothing but its name goes straight to a person" {
  var call = answered(phrases)
  _ = call.staff([(general, :english)])
  expect call.dial("1") == "stop; music"
  expect call.staff([(general, :zulu)]) == "stop; agent(1) of 10 in zulu []"
}

test "a menu is still asked if only its help is missing" {
  var call = answered([:menu_help])
  expect call.dial("1") == "stop; zulu.question(0)"
}
