// A key that's pressed again before the end of the prompt that it began.

import /helpline {
  answered, hold, offer, offered_in_sotho, short_of_agents, sotho_callback, sotho_hold, sotho_list,
}
import /test_plans { grants, health }

test "the key that began the offer doesn't book a callback until the offer has ended" {
  var call = answered()
  expect call.dial("12") == "stop; {offer}"
  expect call.dial("2") == "" and call.dial("2") == ""

  // Neither of these reports ends the prompt.
  expect call.staff([(grants, :zulu)]) == "" and call.report(:finished(call.turn() - 1)) == ""
  expect call.dial("2") == ""
  expect call.finish() == ""
  expect call.dial("2") == "callback(zulu.callback_booked) of 13 in zulu [0:2]"
}

test "the key that began the offer doesn't open its list until the offer has ended" {
  var call = short_of_agents()
  expect call.dial("*33") == ""
  expect call.finish() == ""
  expect call.dial("3") == "english venda afrikaans.menu_help"
}

test "the key that opened the list doesn't accept a language until the list has ended" {
  var call = answered()
  _ = call.staff([(health, :afrikaans)])
  expect call.dial("123") == "stop; afrikaans zulu.menu_help"
  expect call.dial("3") == ""
  expect call.finish() == ""
  expect call.dial("3") == "agent(1) of 13 in afrikaans [0:2]"
}

test "a doubled key does nothing on hold, after the agent that it accepted has been taken" {
  var call = answered()
  _ = call.staff([(health, :xhosa), (health, :ndebele)])
  _ = call.dial("123")
  _ = call.staff([])
  (keys, again) = each(("2", "2"), ("93", "3"))
  expect call.dial(keys) == "stop; {hold}"
  expect call.dial(again) == ""
}

test "an offer that no key led to takes the last key again at once" {
  var call = answered()
  _ = call.staff([(health, :xhosa)])
  _ = call.dial("12")
  _ = call.staff([])
  match each("silence", "apology", "music", "failed transfer") {
    "silence" => _ = call.report(:silence(call.turn()))
    "apology" => {
      expect call.dial("7") == "stop; tone zulu.invalid_choice"
      _ = call.finish()
    }
    "music" => {
      expect call.dial("32") == "stop; {hold}"
      _ = call.finish()
    }
    else => {
      _ = call.staff([(health, :zulu)])
      _ = call.fail_transfer()
    }
  }

  expect call.dial("2") == "stop; callback(zulu.callback_booked) of 13 in zulu [0:2]"
}

test "the key that began the announcement takes nothing from the offer until that has ended" {
  (key, taken) = each(("2", sotho_callback), ("3", sotho_list))
  var call = offered_in_sotho()
  _ = call.dial("3")
  _ = call.finish()
  expect call.dial(key) == "sotho.announcement"
  expect call.dial(each("", key, "1") + key) == ""
  expect call.finish() == sotho_hold
  expect call.dial(key) == "stop; {taken}"
}

test "the key that began the announcement still counts where it takes nothing from the offer" {
  var call = offered_in_sotho()
  (keys, heard) = each(
    ("*2", "xhosa.all_busy xhosa.callback_option"),
    ("*22", "xhosa.all_busy xhosa.callback_option"),
    ("2*2", sotho_hold),
  )

  _ = call.dial("32{keys}")
  expect call.finish() == heard
}

test "a key that's doubled during the announcement does no more than it would on hold" {
  (keys, heard) =
    each(("33", sotho_list), ("322", sotho_hold), ("*22", "xhosa.all_busy xhosa.callback_option"))

  var call = offered_in_sotho()
  _ = call.dial("1{keys}")
  expect call.finish() == heard
  expect call.dial(keys.last_bytes(1)) == ""
}

test "a doubled key stays doubled through a second announcement, and a new press of it doesn't" {
  (in_first, in_second, heard) = each(
    ("2", "", "tswana.please_hold music"),
    ("", "2", "callback(tswana.callback_booked) of 13 in tswana [0:2]"),
    // The new press is behind the doubled one, and so is cleared.
    ("2", "2", "tswana.please_hold music"),
  )

  var call = offered_in_sotho()
  _ = call.dial("32*61{in_first}")
  expect call.finish() == "tswana.announcement"
  _ = call.dial(in_second)
  expect call.finish() == heard
}

test "the keys behind one that's ignored after the announcement are cleared, even 0 and *" {
  var call = offered_in_sotho()
  _ = call.dial("133" + each("2", "6", "0", "*", "5"))
  expect call.finish() == sotho_list
  expect call.staff([(health, :xhosa), (health, :tswana)]) == ""
  expect call.dial("#") == "stop; {sotho_list}"
}
