// What the example calls share, and the examples for the interface itself. Those for each rule are
// in test/calls/.

import ./language { Language }
import ./plan { Phrase }
import ./test_plans { grants, health, two_menu_plan }

fn describe_sound(sound: Sound) -> Text {
  match sound {
    :speech(recording) if recording.phrase is :language_option => recording.language.name
    :speech(recording) => "{recording.language.name}.{recording.phrase}"
    else => "{sound}"
  }
}

fn describe_handover(handover: Handover) -> Text {
  language = handover.language?.name else "any language"
  answers = handover.answers.map(answer => "{answer.menu}:{Char(answer.key)}")
  to = match handover.to {
    :agent(id) => "agent({id})"
    :callback(goodbye) => "callback({describe_sound(:speech(goodbye))})"
  }

  "{to} of {handover.queue} in {language} [{answers.join(" ")}]"
}

pub fn describe(instructions: [Instruction]) -> Text {
  lines = instructions.map(instruction => match instruction {
    :play(prompt) => prompt.sounds.map(describe_sound).join(" ")
    :stop(_) => "stop"
    :transfer(transfer) => describe_handover(transfer.handover)
  })

  lines.join("; ")
}

// A call that answers in words, such as "stop; zulu.question(0) zulu.menu_help". A language's name
// alone stands for its entry in the list.
pub type TestCall { call: Call }

pub fn TestCall.new(plan: Plan, can_call_back: Bool) -> TestCall {
  TestCall { call: Call.new(plan, can_call_back) }
}

pub fn TestCall.handle(edit self, event: Event) -> List<Instruction> { @call.handle(event) }
pub fn TestCall.queue(self) -> QueueId? { @call.queue() }
pub fn TestCall.turn(self) -> Turn { @call.turn }
pub fn TestCall.is_playing(self) -> Bool { @call.is_playing }
pub fn TestCall.flow(self) -> Flow { @call.flow }

pub fn TestCall.report(edit self, event: Event) -> Text { describe(@handle(event)) }
pub fn TestCall.finish(edit self) -> Text { @report(:finished(@turn())) }

// Lets the prompt finish, and its silence timer run out.
pub fn TestCall.stay_silent(edit self) -> Text {
  expect @finish() == ""
  @report(:silence(@turn()))
}

pub fn TestCall.fail_transfer(edit self) -> Text { @report(:transfer_failed(@turn())) }

// Reports these agents as free, and numbers them from 1.
pub fn TestCall.staff(edit self, agents: [(QueueId, Language)]) -> Text {
  @report(:agents(List.filled_by(agents.size, at => {
    Agent { id: at + 1, queue: agents[at].0, language: agents[at].1 }
  })))
}

pub fn TestCall.roster(edit self, pairs: [(QueueId, Language)]) {
  expect @report(:roster(pairs.map(((queue, language)) => Duty { queue, language }))) == ""
}

// Presses the keys, and describes the answer to the last.
pub fn TestCall.dial(edit self, keys: Str) -> Text {
  var last = ""
  for key in keys.bytes { last = @report(:key(key)) }
  last
}

// What callers often hear.
pub const all_languages =
  "zulu xhosa afrikaans english sepedi tswana sotho tsonga swati venda ndebele"

pub const offer = "zulu.all_busy zulu.callback_option"
pub const hold = "zulu.please_hold music"
pub const off_duty_offer = "zulu.not_on_duty zulu.callback_option zulu.other_language_option"
pub const closed_offer = "zulu.closed zulu.callback_option"

pub const sotho_offer = "sotho.all_busy sotho.callback_option sotho.other_language_option"
pub const sotho_hold = "sotho.please_hold music"
pub const sotho_list = "xhosa afrikaans tswana sotho.menu_help"
pub const sotho_callback = "callback(sotho.callback_booked) of 13 in sotho [0:2]"

// A caller who is hearing the greeting.
pub fn answered(missing_in_zulu: [Phrase] = [], has_notices: Bool = false) -> TestCall {
  var call = TestCall(two_menu_plan(missing_in_zulu, has_notices), true)
  _ = call.handle(:answered)
  call
}

// A caller in isiZulu who has been offered English and Tshivenda.
pub fn short_of_agents() -> TestCall {
  var call = answered()
  _ = call.staff([(health, :venda), (grants, :xhosa), (health, :english), (health, :english)])
  expect call.dial("12") == "stop; {offer} zulu.other_language_option"
  call
}

// A caller in Sesotho who has been offered three languages, whose agents have since been taken.
pub fn offered_in_sotho() -> TestCall {
  var call = answered()
  _ = call.staff([(health, :xhosa), (health, :afrikaans), (health, :tswana)])
  expect call.dial("72") == "stop; {sotho_offer}"
  _ = call.staff([])
  call
}

test "a caller chooses a language, answers the menus and holds" {
  var call = TestCall(two_menu_plan(), true)
  expect call.report(:answered) == "greeting {all_languages}"
  expect call.finish() == ""
  expect call.dial("2") == "xhosa.question(0) xhosa.menu_help"
  expect call.finish() == ""
  expect call.dial("2") == "xhosa.all_busy xhosa.callback_option"
  expect call.dial("1") == "stop; xhosa.please_hold music"
  expect call.queue() == health
}

test "a key cuts off the prompt that's playing" {
  var call = answered()
  expect call.handle(:key('4')) is [:stop(1), :play(Prompt { turn: 2, .. })]
}

test "a late or repeated report changes nothing" {
  var call = answered()
  _ = call.dial("12")
  expect call.report(:finished(call.turn() - 1)) == ""
  expect call.report(:answered) == ""
  expect call.is_playing()
}
