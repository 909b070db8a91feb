import ./flow { Answer }
import ./language { Language }
import ./plan { Phrase }
import ./sample { grants, health, lost_cards }

fn describe_sound(sound: Sound) -> Text {
  match sound {
    :speech(recording) if recording.phrase is :language_option => recording.language.name
    :speech(recording) => "{recording.language.name}.{recording.phrase}"
    else => "{sound}"
  }
}

fn describe_handover(handover: Handover) -> Text {
  language = handover.language?.name else "any language"
  answers = handover.answers.map(answer => "{answer.menu}:{Char(answer.key)}")
  "{handover.to} of {handover.queue} in {language} [{answers.join(" ")}]"
}

fn describe(instructions: [Instruction]) -> Text {
  lines = instructions.map(instruction => match instruction {
    :play(prompt) => prompt.sounds.map(describe_sound).join(" ")
    :stop(_) => "stop"
    :transfer(transfer) => describe_handover(transfer.handover)
  })

  lines.join("; ")
}

fn Call.report(edit self, event: Event) -> Text { describe(@handle(event)) }
fn Call.finish(edit self) -> Text { @report(:finished(@turn)) }

fn Call.fail_transfer(edit self) -> Text { @report(:transfer_failed(@turn)) }

// Reports these agents as free, and numbers them from 1.
fn Call.staff(edit self, agents: [(QueueId, Language)]) -> Text {
  @report(:agents(List.filled_by(agents.size, at => {
    Agent { id: at + 1, queue: agents[at].0, language: agents[at].1 }
  })))
}

// Presses the keys, and describes the answer to the last.
fn Call.dial(edit self, keys: Str) -> Text {
  var last = ""
  for key in keys.bytes { last = @report(:key(key)) }
  last
}

fn answered(missing_in_zulu: [Phrase] = []) -> Call {
  var call = Call.new(sample.plan(missing_in_zulu))
  _ = call.handle(:answered)
  call
}

const all_languages = "zulu xhosa afrikaans english sepedi tswana sotho tsonga swati venda ndebele"

test "a caller chooses a language, answers the menus and holds" {
  var call = Call.new(sample.plan())
  expect call.report(:answered) == "greeting {all_languages}"
  expect call.finish() == ""
  expect call.dial("2") == "xhosa.question(0)"
  expect call.finish() == ""
  expect call.dial("2") == "xhosa.please_hold music"
  expect call.finish() == "xhosa.please_hold music"
  expect call.queue() == health
}

test "a key cuts off the prompt that's playing" {
  var call = answered()
  expect call.handle(:key('4')) is [:stop(1), :play(Prompt { turn: 2, .. })]
}

test "the last three languages take 9 first, and a second 9 does no harm" {
  var call = answered()
  expect call.dial(each("9", "99")) == "stop; swati venda ndebele"
  expect call.dial("2") == "stop; venda.question(0)"
}

test "# repeats the menu" {
  var call = answered()
  expect call.dial("9#") == "stop; greeting {all_languages}"
  expect call.dial("11#") == "stop; zulu.question(1)"
}

test "going back to a menu withdraws the answers from there on" {
  var call = answered()
  expect call.dial("119") == "stop; zulu.question(0)"
  _ = call.dial("2")
  expect call.flow.answers == [Answer { menu: 0, key: '2' }]
}

test "a late or repeated report changes nothing" {
  var call = answered()
  _ = call.dial("12")
  expect call.report(:finished(call.turn - 1)) == ""
  expect call.report(:answered) == ""
  expect call.is_playing
}

test "the first free agent of the right queue and language gets the caller and the answers" {
  var call = answered()
  agents: List<(QueueId, Language)> = [
    (grants, :zulu),
    (lost_cards, :english),
    (lost_cards, :zulu),
    (lost_cards, :zulu),
  ]
  expect call.staff(agents) == ""
  expect call.dial("112") == "stop; agent(3) of 12 in zulu [0:1 1:2]"
  expect call.queue() is none
}

test "a caller on hold is transferred once, when a suitable agent comes free" {
  var call = answered()
  _ = call.staff([(health, :zulu)])
  _ = call.staff([])
  _ = call.dial("12")
  expect call.staff([(health, :english), (grants, :zulu)]) == ""
  expect call.staff([(health, :zulu)]) == "stop; agent(1) of 13 in zulu [0:2]"
  expect call.staff([(health, :zulu)]) == ""
  expect call.dial("#") == "" and call.finish() == ""
}

test "after a failed transfer the next agent is tried, and then the caller waits" {
  var call = answered()
  _ = call.staff([(health, :zulu), (health, :zulu)])
  _ = call.dial("12")
  expect call.fail_transfer() == "agent(2) of 13 in zulu [0:2]"
  expect call.report(:transfer_failed(call.turn - 1)) == ""
  expect call.fail_transfer() == "zulu.please_hold music"
  expect call.fail_transfer() == ""
  expect call.queue() == health
}
