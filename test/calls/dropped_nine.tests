// A 9 that an apology dropped, and the key that follows it.

import /helpline {
  TestCall, all_languages, answered, offer, offered_in_sotho, sotho_hold, sotho_list,
}
import /language { Language }
import /test_plans { general, health }

// A caller who is hearing an apology, after which a list has every language of the keys 1 to 4.
fn apologizing_before_list() -> TestCall {
  var call = answered()
  _ = call.staff([Language.zulu, :xhosa, :afrikaans, :english].map(language => (health, language)))

  // These are at the greeting, after *, on hold with no language, and in the offer's list.
  expect call.dial(each("94", "8*94", "0A", "8235")).starts_with("stop; tone")
  call
}

// Has two agents come free for a caller with no language, and fails both transfers.
fn fail_two_transfers(edit call: TestCall) {
  _ = call.staff([(general, :english), (general, :sotho)])
  expect call.fail_transfer() == "agent(2) of 10 in any language []"
  expect call.fail_transfer() == "{all_languages} music"
}

test "after a 9 that an apology dropped, a 1, 2 or 3 is invalid once, in each list" {
  var call = apologizing_before_list()
  expect call.dial(each("9", "19")) == ""
  list = call.finish()
  key = each("1", "2", "3")
  expect call.dial(key).starts_with("stop; tone")
  expect call.dial(each("", key, "9{key}")) == ""
  expect call.finish() == list
  expect not call.dial(key).contains("tone")
}

test "any other key after a dropped 9 works as it would without it, and so does the key after that" {
  var call = apologizing_before_list()
  var plain = copy call
  _ = call.dial("9")
  expect call.finish() == plain.finish()
  for key in [each("0", "4", "8", "9", "*", "#"), "1"] { expect call.dial(key) == plain.dial(key) }
}

test "a dropped 9 is forgotten after another key, and once the next prompt has ended" {
  var call = apologizing_before_list()
  match each("another key", "the end", "an early silence") {
    "another key" => _ = (call.dial("95"), call.finish())
    "the end" => _ = (call.dial("9"), call.finish(), call.finish())
    else => {
      _ = (call.dial("9"), call.finish())
      if call.report(:silence(call.turn())) == "" { _ = call.finish() }
    }
  }

  expect not call.dial("1").contains("tone")
}

test "a dropped 9 doesn't refuse a key in a menu or the offer" {
  var call = answered()
  (keys, heard) =
    each(("179", offer), ("1279", "callback(zulu.callback_booked) of 13 in zulu [0:2]"))
  _ = call.dial(keys)
  _ = call.finish()
  expect call.dial("2") == "stop; {heard}"
}

test "a 9 that's an invalid choice itself, or is cleared behind one, doesn't refuse the next key" {
  var call = offered_in_sotho()
  _ = call.dial("13" + each("9", "59"))
  expect call.finish() == "tone sotho.invalid_choice"
  expect call.finish() == sotho_list
  expect call.dial("2") == "stop; {sotho_hold}"
}

test "a dropped 9 outlasts a transfer that cuts off its apology" {
  var call = answered()
  _ = call.dial("0A9")
  fail_two_transfers(edit call)
  expect call.dial("1") == "stop; tone"
}

test "a dropped 9 is forgotten at a transfer that cuts off the list after its apology" {
  var call = answered()
  _ = call.dial("0A9")
  _ = call.finish()
  fail_two_transfers(edit call)
  expect call.dial("1") == "stop; {offer}"
}
