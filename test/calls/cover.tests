// The front desk covers for a queue that has nobody on duty.

import /helpline { TestCall, answered, hold, offer }
import /language { Language }
import /plan { QueueId }
import /test_plans { general, grants, health }

// A covered caller who went to hold just after their own team came on duty.
fn covered_after_team_is_back() -> TestCall {
  var call = answered()
  _ = call.dial("12")
  call.roster([(general, :zulu)])
  _ = call.dial("#")
  call.roster([(general, :zulu), (health, :zulu)])
  expect call.dial("1") == "stop; {hold}" and call.queue() == general
  call
}

// A caller who is being transferred to a health agent, with an empty roster and a free front desk.
fn transferred_with_empty_roster() -> TestCall {
  var call = answered()
  call.roster([])
  _ = call.staff([(health, :zulu), (general, :zulu)])
  expect call.dial("12") == "stop; agent(1) of 13 in zulu [0:2]"
  call
}

test "the front desk takes a caller whose team has nobody on duty" {
  var call = answered()
  call.roster([(general, each(Language.zulu, :english))])
  _ = call.staff([(general, :zulu)])
  (keys, answers) = each(("110", "0:1"), ("112", "0:1 1:2"))
  expect call.dial(keys) == "stop; agent(1) of 10 in zulu [{answers}]"
}

test "there's no cover without a roster, if the team has anybody, or if the desk has nobody" {
  var call = answered()
  _ = call.staff([(general, :zulu)])
  match each("no roster", "busy team", "free team", "empty desk") {
    "no roster" => {}
    "busy team" => call.roster([(health, :english), (health, :english)])
    "free team" => {
      call.roster([(general, :zulu)])
      _ = call.staff([(general, :zulu), (health, :english)])
    }
    else => {
      call.roster([(grants, :zulu)])
      _ = call.staff([])
    }
  }

  _ = call.dial("12")
  expect call.queue() == health
}

test "cover only begins when the offer is worked out" {
  var call = answered()
  _ = call.dial("12")
  call.roster([(general, :zulu)])
  expect call.staff([(general, :zulu)]) == "" and call.staff([]) == ""
  expect call.stay_silent() == offer and call.queue() == health
  expect call.dial("#") == "stop; {offer}" and call.queue() == general
}

test "a free front desk takes a waiting caller as soon as cover begins" {
  var call = answered()
  _ = call.staff([(general, :zulu)])
  (key, heard) = each(("1", hold), ("7", "tone zulu.invalid_choice"))
  expect call.dial("12{key}") == "stop; {heard}"
  call.roster([])
  expect call.finish() == "agent(1) of 10 in zulu [0:2]"
}

test "a caller who gets hold in place of the offer is covered too" {
  var call = answered([:all_busy])
  call.roster([(general, :zulu)])
  expect call.dial("12") == "stop; {hold}" and call.queue() == general
  call.roster([])
  _ = call.finish()
  expect call.queue() == health
}

test "the front desk can take a caller until the offer is next worked out" {
  var call = covered_after_team_is_back()
  expect call.staff([(general, :zulu)]) == "stop; agent(1) of 10 in zulu [0:2]"
}

test "cover ends when the offer is next worked out" {
  var call = covered_after_team_is_back()
  expect call.finish() == offer and call.queue() == health
  expect call.staff([(general, :zulu)]) == ""
}

test "under cover the caller's own language comes first, and then their own queue" {
  var call = answered()
  call.roster([(general, :zulu)])
  _ = call.staff([(general, :english)])
  expect call.dial("123") == "stop; english zulu.menu_help"
  _ = call.staff([])
  _ = call.dial("4")

  worst_first: List<(QueueId, Language)> = [
    (general, :english),
    (health, :english),
    (general, :zulu),
    (health, :zulu),
  ]
  count = each(1..=4)
  (queue, language) = worst_first[count - 1]
  expect call.staff(worst_first[..count]) == "stop; agent({count}) of {queue} in {language} [0:2]"
}

test "a covered caller's callback is for their own queue" {
  var call = answered()
  call.roster([(general, :zulu)])
  expect call.dial("12#2") == "stop; callback(zulu.callback_booked) of 13 in zulu [0:2]"
  expect call.fail_transfer() == "zulu.all_busy" and call.queue() == general
}

test "a covered caller who changes language keeps their own queue" {
  var call = answered()
  call.roster([(general, :zulu)])
  _ = call.dial("12*")
  expect call.staff([(general, :zulu), (health, :zulu)]) == "" and call.queue() == general
  expect call.dial(each("1", "0")) == "stop; agent(2) of 13 in zulu [0:2]"
}

test "an agent whose transfer failed isn't on duty if the roster lacks them" {
  var call = transferred_with_empty_roster()
  expect call.fail_transfer() == "agent(2) of 10 in zulu [0:2]"
}

test "an agent whose transfer failed is still on duty if the roster has them" {
  var call = transferred_with_empty_roster()
  call.roster([(health, :zulu)])
  expect call.fail_transfer() == hold and call.queue() == health
  expect call.finish() == offer
}
