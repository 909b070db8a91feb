// Which agent takes a caller, when they do, and what follows a failed transfer.

import /flow { Agent }
import /helpline { all_languages, answered, hold, offer }
import /language { Language }
import /plan { QueueId }
import /test_plans { general, grants, health, lost_cards }

test "the first free agent of the right queue and language gets the caller and the answers" {
  var call = answered()
  agents: List<(QueueId, Language)> = [
    (grants, :zulu),
    (lost_cards, :english),
    (lost_cards, :zulu),
    (lost_cards, :zulu),
  ]
  expect call.staff(agents) == ""
  expect call.dial("112") == "stop; agent(3) of 12 in zulu [0:1 1:2]"
  expect call.queue() is none
}

test "a caller on hold is transferred once, when a suitable agent comes free" {
  var call = answered()
  _ = call.staff([(health, :zulu)])
  _ = call.staff([])
  _ = call.dial("12")
  expect call.staff([(health, :english), (grants, :zulu)]) == ""
  expect call.staff([(health, :zulu)]) == "stop; agent(1) of 13 in zulu [0:2]"
  expect call.staff([(health, :zulu)]) == ""
  expect call.dial("#") == "" and call.finish() == ""
}

test "an agent who comes free interrupts the offer" {
  var call = answered()
  _ = call.dial("12")
  expect call.staff([(health, :zulu)]) == "stop; agent(1) of 13 in zulu [0:2]"
}

test "a free agent doesn't wait for an apology" {
  var call = answered()
  _ = call.dial("127")
  expect call.staff([(health, :zulu)]) == "stop; agent(1) of 13 in zulu [0:2]"
  expect call.fail_transfer() == offer
}

test "after a failed transfer the next agent is tried, and then the caller waits" {
  var call = answered()
  _ = call.staff([(health, :zulu), (health, :zulu)])
  _ = call.dial("12")
  expect call.fail_transfer() == "agent(2) of 13 in zulu [0:2]"
  expect call.report(:transfer_failed(call.turn() - 1)) == ""
  expect call.fail_transfer() == hold
  expect call.fail_transfer() == ""
  expect call.queue() == health
}

test "an agent whose transfer failed is passed over in every language, until reported again" {
  var call = answered()
  bilingual: List<Agent> = [
    Agent { id: 7, queue: general, language: :zulu },
    Agent { id: 7, queue: general, language: :english },
  ]
  (keys, language, waiting) =
    each(("10", "zulu", hold), ("0", "any language", "{all_languages} music"))

  _ = call.report(:agents(bilingual))
  expect call.dial(keys) == "stop; agent(7) of 10 in {language} []"
  expect call.fail_transfer() == waiting
  expect call.report(:agents(bilingual)) == "stop; agent(7) of 10 in {language} []"
}
