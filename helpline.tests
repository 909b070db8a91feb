import ./language { Language }
import ./plan { Phrase }
import ./test_plans {
  general, grants, health, lost_cards, one_language_plan, phrases_without, two_menu_plan, two_menus,
}

fn describe_sound(sound: Sound) -> Text {
  match sound {
    :speech(recording) if recording.phrase is :language_option => recording.language.name
    :speech(recording) => "{recording.language.name}.{recording.phrase}"
    else => "{sound}"
  }
}

fn describe_handover(handover: Handover) -> Text {
  language = handover.language?.name else "any language"
  answers = handover.answers.map(answer => "{answer.menu}:{Char(answer.key)}")
  to = match handover.to {
    :agent(id) => "agent({id})"
    :callback(goodbye) => "callback({describe_sound(:speech(goodbye))})"
  }

  "{to} of {handover.queue} in {language} [{answers.join(" ")}]"
}

pub fn describe(instructions: [Instruction]) -> Text {
  lines = instructions.map(instruction => match instruction {
    :play(prompt) => prompt.sounds.map(describe_sound).join(" ")
    :stop(_) => "stop"
    :transfer(transfer) => describe_handover(transfer.handover)
  })

  lines.join("; ")
}

// A call that answers in words, such as "stop; zulu.question(0) zulu.menu_help". A language's name
// alone stands for its entry in the list.
pub type TestCall { call: Call }

pub fn TestCall.new(plan: Plan, can_call_back: Bool) -> TestCall {
  TestCall { call: Call.new(plan, can_call_back) }
}

pub fn TestCall.handle(edit self, event: Event) -> List<Instruction> { @call.handle(event) }
pub fn TestCall.queue(self) -> QueueId? { @call.queue() }
pub fn TestCall.turn(self) -> Turn { @call.turn }
pub fn TestCall.is_playing(self) -> Bool { @call.is_playing }
pub fn TestCall.flow(self) -> Flow { @call.flow }

pub fn TestCall.report(edit self, event: Event) -> Text { describe(@handle(event)) }
pub fn TestCall.finish(edit self) -> Text { @report(:finished(@turn())) }

// Lets the prompt finish, and its silence timer run out.
pub fn TestCall.stay_silent(edit self) -> Text {
  expect @finish() == ""
  @report(:silence(@turn()))
}

pub fn TestCall.fail_transfer(edit self) -> Text { @report(:transfer_failed(@turn())) }

// Reports these agents as free, and numbers them from 1.
pub fn TestCall.staff(edit self, agents: [(QueueId, Language)]) -> Text {
  @report(:agents(List.filled_by(agents.size, at => {
    Agent { id: at + 1, queue: agents[at].0, language: agents[at].1 }
  })))
}

pub fn TestCall.roster(edit self, pairs: [(QueueId, Language)]) {
  expect @report(:roster(pairs.map(((queue, language)) => Duty { queue, language }))) == ""
}

// Presses the keys, and describes the answer to the last.
pub fn TestCall.dial(edit self, keys: Str) -> Text {
  var last = ""
  for key in keys.bytes { last = @report(:key(key)) }
  last
}

// What callers often hear.
pub const all_languages =
  "zulu xhosa afrikaans english sepedi tswana sotho tsonga swati venda ndebele"

pub const offer = "zulu.all_busy zulu.callback_option"
pub const hold = "zulu.please_hold music"
pub const off_duty_offer = "zulu.not_on_duty zulu.callback_option zulu.other_language_option"
pub const closed_offer = "zulu.closed zulu.callback_option"

pub const sotho_offer = "sotho.all_busy sotho.callback_option sotho.other_language_option"
pub const sotho_hold = "sotho.please_hold music"
pub const sotho_list = "xhosa afrikaans tswana sotho.menu_help"
pub const sotho_callback = "callback(sotho.callback_booked) of 13 in sotho [0:2]"

// A caller who is hearing the greeting.
pub fn answered(missing_in_zulu: [Phrase] = [], has_notices: Bool = false) -> TestCall {
  var call = TestCall(two_menu_plan(missing_in_zulu, has_notices), true)
  _ = call.handle(:answered)
  call
}

// A caller in isiZulu who has been offered English and Tshivenda.
pub fn short_of_agents() -> TestCall {
  var call = answered()
  _ = call.staff([(health, :venda), (grants, :xhosa), (health, :english), (health, :english)])
  expect call.dial("12") == "stop; {offer} zulu.other_language_option"
  call
}

// A caller in Sesotho who has been offered three languages, whose agents have since been taken.
pub fn offered_in_sotho() -> TestCall {
  var call = answered()
  _ = call.staff([(health, :xhosa), (health, :afrikaans), (health, :tswana)])
  expect call.dial("72") == "stop; {sotho_offer}"
  _ = call.staff([])
  call
}

test "a caller chooses a language, answers the menus and holds" {
  var call = TestCall(two_menu_plan(), true)
  expect call.report(:answered) == "greeting {all_languages}"
  expect call.finish() == ""
  expect call.dial("2") == "xhosa.question(0) xhosa.menu_help"
  expect call.finish() == ""
  expect call.dial("2") == "xhosa.all_busy xhosa.callback_option"
  expect call.dial("1") == "stop; xhosa.please_hold music"
  expect call.queue() == health
}

test "a key cuts off the prompt that's playing" {
  var call = answered()
  expect call.handle(:key('4')) is [:stop(1), :play(Prompt { turn: 2, .. })]
}

test "a late or repeated report changes nothing" {
  var call = answered()
  _ = call.dial("12")
  expect call.report(:finished(call.turn() - 1)) == ""
  expect call.report(:answered) == ""
  expect call.is_playing()
}

test "a callback carries the language and the answers, and can be chosen from hold too" {
  var call = answered()
  expect call.dial("112") == "stop; {offer}"
  expect call.dial(each("#2", "12"))
    == "stop; callback(zulu.callback_booked) of 12 in zulu [0:1 1:2]"
  expect call.queue() is none
}

test "the offer comes round after the music, and silence goes on waiting" {
  var call = answered()
  _ = call.dial("121")
  expect call.finish() == offer
  expect call.stay_silent() == offer
  expect call.stay_silent() == hold
  expect call.finish() == offer
  expect call.stay_silent() == hold
}

test "a withheld number isn't offered a callback" {
  var call = TestCall(two_menu_plan(), false)
  _ = call.dial("12")
  expect call.report(:answered) == "zulu.all_busy"
  expect call.dial("2") == "stop; tone zulu.invalid_choice"
}

test "a callback that can't be explained can't be chosen" {
  var call = answered([each(Phrase.all_busy, :callback_option, :callback_booked)])
  expect not call.dial("12").contains("callback")
  expect call.dial("2") == "stop; tone zulu.invalid_choice"
}

test "a callback that couldn't be booked isn't offered again" {
  var call = answered()
  _ = call.dial("12")
  _ = call.finish()
  _ = call.dial("2")
  expect call.fail_transfer() == "zulu.all_busy"
}

test "the answers outlast a callback that couldn't be booked, silence and music" {
  var call = answered()
  _ = call.dial("112")
  _ = call.finish()
  _ = call.dial("2")
  expect call.fail_transfer() == "zulu.all_busy"
  _ = call.stay_silent()
  expect call.stay_silent() == hold
  _ = call.finish()
  expect call.staff([(lost_cards, :zulu)]) == "stop; agent(1) of 12 in zulu [0:1 1:2]"
}

test "a caller can accept a language that has a free agent in their queue" {
  var call = short_of_agents()
  expect call.dial("3") == "stop; english venda zulu.menu_help"
  expect call.dial("4") == "stop; agent(3) of 13 in english [0:2]"
}

test "a language whose keys begin with 9 is accepted by both of them" {
  var call = short_of_agents()
  expect call.dial("39") == "stop; venda zulu.menu_help"
  expect call.dial("2") == "stop; agent(1) of 13 in venda [0:2]"
}

test "a language that wasn't offered can't be accepted" {
  var call = short_of_agents()
  expect call.dial(each("31", "32", "391")) == "stop; tone zulu.invalid_choice"
  expect call.finish() == "english venda zulu.menu_help"
}

test "0 in the list of other languages accepts none of them" {
  var call = short_of_agents()
  expect call.dial("30") == "stop; {hold}"
  expect call.staff([(health, :english)]) == ""
}

test "silence in the list of other languages accepts none of them" {
  var call = short_of_agents()
  _ = call.dial("3")
  _ = call.stay_silent()
  expect call.stay_silent() == hold
  expect call.staff([(health, :english)]) == ""
}

test "if the offered agent is taken, the caller waits for either language, and prefers their own" {
  var call = short_of_agents()
  _ = call.staff([])
  expect call.dial("34") == "stop; {hold}"
  expect call.staff([(health, :venda)]) == ""
  expect call.staff([(health, :english), (health, :zulu)]) == "stop; agent(2) of 13 in zulu [0:2]"
  expect call.fail_transfer() == "agent(1) of 13 in english [0:2]"
}

test "choosing a language with * withdraws the one that was accepted" {
  var call = short_of_agents()
  _ = call.staff([])
  _ = call.dial("34*1")
  expect call.staff([(health, :english)]) == ""
}

test "an agent who comes free in another language is in the next offer" {
  var call = answered()
  _ = call.dial("121")
  expect call.staff([(health, :sotho)]) == ""
  expect call.finish() == "{offer} zulu.other_language_option"
  expect call.dial("3") == "stop; sotho zulu.menu_help"
}

test "a silence repeats the offer with the languages that it had" {
  var call = short_of_agents()
  _ = call.staff([(health, :sotho)])
  _ = call.stay_silent()
  expect call.dial("3") == "stop; english venda zulu.menu_help"
  expect call.dial("7") == "stop; tone zulu.invalid_choice"
}

test "# makes the offer again, with the languages that are free by then" {
  var call = short_of_agents()
  _ = call.staff([(health, :sotho)])
  expect call.dial("#3") == "stop; sotho zulu.menu_help"
  expect call.dial("4") == "stop; tone zulu.invalid_choice"
}

test "another language can't be chosen if it can't be offered" {
  var call = answered([each(Phrase.all_busy, :other_language_option)])
  _ = call.staff([(health, :english)])
  expect call.dial("123") == "stop; tone zulu.invalid_choice"
}

test "a key that's repeated during a notice doesn't book a callback that was never offered" {
  var call = answered(has_notices: true)
  _ = call.dial("12" + each("2", "12", "02", "#2", "*12"))
  expect call.finish() == "tone zulu.invalid_choice"
  expect call.finish() == hold
  expect call.finish() == offer
  expect call.dial("2") == "stop; callback(zulu.callback_booked) of 13 in zulu [0:2]"
}

test "held keys don't accept a language that was never offered" {
  var call = TestCall(two_menu_plan(), true)
  _ = call.staff([(health, :afrikaans)])
  _ = call.dial("1233")
  expect call.report(:answered) == "tone zulu.invalid_choice"
  expect call.finish() == hold
  expect call.finish() == "{offer} zulu.other_language_option"
  expect call.dial("3") == "stop; afrikaans zulu.menu_help"
  _ = call.finish()
  expect call.dial("3") == "agent(1) of 13 in afrikaans [0:2]"
}

test "keys that were meant for a menu which can't be spoken don't answer the offer" {
  var call = answered([:question(1), :not_recorded])
  _ = call.staff([(grants, :english)])
  heard = "11{each("2", "34")}".bytes.map(key => call.report(:key(key)))
  expect heard[2] == "stop; tone zulu.invalid_choice"
  expect call.finish() == hold
  expect call.finish() == "{offer} zulu.other_language_option"
}

test "a caller whose menu can't be spoken hears the offer after the music" {
  var call = answered([:question(1), :not_recorded])
  expect call.dial("11") == "stop; {hold}"
  expect call.finish() == offer
  expect call.dial("2") == "stop; callback(zulu.callback_booked) of 11 in zulu [0:1]"
}

test "the key that began the offer doesn't book a callback until the offer has ended" {
  var call = answered()
  expect call.dial("12") == "stop; {offer}"
  expect call.dial("2") == "" and call.dial("2") == ""

  // Neither of these reports ends the prompt.
  expect call.staff([(grants, :zulu)]) == "" and call.report(:finished(call.turn() - 1)) == ""
  expect call.dial("2") == ""
  expect call.finish() == ""
  expect call.dial("2") == "callback(zulu.callback_booked) of 13 in zulu [0:2]"
}

test "the key that began the offer doesn't open its list until the offer has ended" {
  var call = short_of_agents()
  expect call.dial("*33") == ""
  expect call.finish() == ""
  expect call.dial("3") == "english venda afrikaans.menu_help"
}

test "the key that opened the list doesn't accept a language until the list has ended" {
  var call = answered()
  _ = call.staff([(health, :afrikaans)])
  expect call.dial("123") == "stop; afrikaans zulu.menu_help"
  expect call.dial("3") == ""
  expect call.finish() == ""
  expect call.dial("3") == "agent(1) of 13 in afrikaans [0:2]"
}

test "a doubled key does nothing on hold, after the agent that it accepted has been taken" {
  var call = answered()
  _ = call.staff([(health, :xhosa), (health, :ndebele)])
  _ = call.dial("123")
  _ = call.staff([])
  (keys, again) = each(("2", "2"), ("93", "3"))
  expect call.dial(keys) == "stop; {hold}"
  expect call.dial(again) == ""
}

test "an offer that no key led to takes the last key again at once" {
  var call = answered()
  _ = call.staff([(health, :xhosa)])
  _ = call.dial("12")
  _ = call.staff([])
  match each("silence", "apology", "music", "failed transfer") {
    "silence" => _ = call.report(:silence(call.turn()))
    "apology" => {
      expect call.dial("7") == "stop; tone zulu.invalid_choice"
      _ = call.finish()
    }
    "music" => {
      expect call.dial("32") == "stop; {hold}"
      _ = call.finish()
    }
    else => {
      _ = call.staff([(health, :zulu)])
      _ = call.fail_transfer()
    }
  }

  expect call.dial("2") == "stop; callback(zulu.callback_booked) of 13 in zulu [0:2]"
}

test "the front desk takes a caller whose team has nobody on duty" {
  var call = answered()
  call.roster([(general, each(Language.zulu, :english))])
  _ = call.staff([(general, :zulu)])
  (keys, answers) = each(("110", "0:1"), ("112", "0:1 1:2"))
  expect call.dial(keys) == "stop; agent(1) of 10 in zulu [{answers}]"
}

test "there's no cover without a roster, if the team has anybody, or if the desk has nobody" {
  var call = answered()
  _ = call.staff([(general, :zulu)])
  match each("no roster", "busy team", "free team", "empty desk") {
    "no roster" => {}
    "busy team" => call.roster([(health, :english), (health, :english)])
    "free team" => {
      call.roster([(general, :zulu)])
      _ = call.staff([(general, :zulu), (health, :english)])
    }
    else => {
      call.roster([(grants, :zulu)])
      _ = call.staff([])
    }
  }

  _ = call.dial("12")
  expect call.queue() == health
}

test "cover only begins when the offer is worked out" {
  var call = answered()
  _ = call.dial("12")
  call.roster([(general, :zulu)])
  expect call.staff([(general, :zulu)]) == "" and call.staff([]) == ""
  expect call.stay_silent() == offer and call.queue() == health
  expect call.dial("#") == "stop; {offer}" and call.queue() == general
}

// A covered caller who went to hold just after their own team came on duty.
fn covered_after_team_is_back() -> TestCall {
  var call = answered()
  _ = call.dial("12")
  call.roster([(general, :zulu)])
  _ = call.dial("#")
  call.roster([(general, :zulu), (health, :zulu)])
  expect call.dial("1") == "stop; {hold}" and call.queue() == general
  call
}

test "the front desk can take a caller until the offer is next worked out" {
  var call = covered_after_team_is_back()
  expect call.staff([(general, :zulu)]) == "stop; agent(1) of 10 in zulu [0:2]"
}

test "cover ends when the offer is next worked out" {
  var call = covered_after_team_is_back()
  expect call.finish() == offer and call.queue() == health
  expect call.staff([(general, :zulu)]) == ""
}

test "a free front desk takes a waiting caller as soon as cover begins" {
  var call = answered()
  _ = call.staff([(general, :zulu)])
  (key, heard) = each(("1", hold), ("7", "tone zulu.invalid_choice"))
  expect call.dial("12{key}") == "stop; {heard}"
  call.roster([])
  expect call.finish() == "agent(1) of 10 in zulu [0:2]"
}

test "a caller who gets hold in place of the offer is covered too" {
  var call = answered([:all_busy])
  call.roster([(general, :zulu)])
  expect call.dial("12") == "stop; {hold}" and call.queue() == general
  call.roster([])
  _ = call.finish()
  expect call.queue() == health
}

test "under cover the caller's own language comes first, and then their own queue" {
  var call = answered()
  call.roster([(general, :zulu)])
  _ = call.staff([(general, :english)])
  expect call.dial("123") == "stop; english zulu.menu_help"
  _ = call.staff([])
  _ = call.dial("4")

  worst_first: List<(QueueId, Language)> = [
    (general, :english),
    (health, :english),
    (general, :zulu),
    (health, :zulu),
  ]
  count = each(1..=4)
  (queue, language) = worst_first[count - 1]
  expect call.staff(worst_first[..count]) == "stop; agent({count}) of {queue} in {language} [0:2]"
}

test "a covered caller's callback is for their own queue" {
  var call = answered()
  call.roster([(general, :zulu)])
  expect call.dial("12#2") == "stop; callback(zulu.callback_booked) of 13 in zulu [0:2]"
  expect call.fail_transfer() == "zulu.all_busy" and call.queue() == general
}

test "a covered caller who changes language keeps their own queue" {
  var call = answered()
  call.roster([(general, :zulu)])
  _ = call.dial("12*")
  expect call.staff([(general, :zulu), (health, :zulu)]) == "" and call.queue() == general
  expect call.dial(each("1", "0")) == "stop; agent(2) of 13 in zulu [0:2]"
}

// A caller who is being transferred to a health agent, with an empty roster and a free front desk.
fn transferred_with_empty_roster() -> TestCall {
  var call = answered()
  call.roster([])
  _ = call.staff([(health, :zulu), (general, :zulu)])
  expect call.dial("12") == "stop; agent(1) of 13 in zulu [0:2]"
  call
}

test "an agent whose transfer failed isn't on duty if the roster lacks them" {
  var call = transferred_with_empty_roster()
  expect call.fail_transfer() == "agent(2) of 10 in zulu [0:2]"
}

test "an agent whose transfer failed is still on duty if the roster has them" {
  var call = transferred_with_empty_roster()
  call.roster([(health, :zulu)])
  expect call.fail_transfer() == hold and call.queue() == health
  expect call.finish() == offer
}

test "a caller whose language isn't on duty is offered all that are, busy or free" {
  var call = answered(each([], [Phrase.all_busy]))
  queue = each(health, general)
  call.roster([(queue, :venda), (grants, :zulu), (queue, :venda), (queue, :xhosa)])
  _ = call.staff([(queue, :english), (grants, :sotho)])
  expect call.dial("12") == "stop; {off_duty_offer}"
  expect call.dial("3") == "stop; xhosa english venda zulu.menu_help"
  expect call.dial("2") == "stop; {hold}"

  // The language that they accepted is on duty, but their own still isn't.
  expect call.finish() == off_duty_offer
  language = each(Language.zulu, :xhosa)
  expect call.staff([(queue, language)]) == "stop; agent(1) of {queue} in {language} [0:2]"
}

test "a caller whose language is on duty isn't offered a busy one" {
  var call = answered()
  call.roster([(health, :zulu), (health, :english)])
  expect call.dial("12") == "stop; {offer}"
  _ = call.staff([(health, :sotho)])
  expect call.dial("#3") == "stop; sotho zulu.menu_help"
}

test "an offer does without the recordings that are missing, and 1 still waits" {
  cases: List<(List<Language>, List<Phrase>, Text)> = [
    ([], [:all_busy, :not_on_duty], closed_offer),
    ([], [:closed], "zulu.not_on_duty zulu.callback_option"),
    ([], [:callback_booked], "zulu.closed"),
    ([], [:closed, :not_on_duty], "zulu.callback_option"),
    ([], [:closed, :not_on_duty, :callback_option], hold),
    ([:english], [:other_language_option], "zulu.not_on_duty zulu.callback_option"),
    ([:english], [:not_on_duty], "zulu.callback_option zulu.other_language_option"),
    ([:english], [:not_on_duty, :callback_option], "zulu.other_language_option"),
    ([:english], [:not_on_duty, :callback_option, :other_language_option], hold),
    ([:zulu], [:all_busy], hold),
  ]
  (on_duty, missing, heard) = each(cases)

  var call = answered(missing)
  call.roster(on_duty.map(language => (health, language)))
  expect call.dial("12") == "stop; {heard}"
  expect call.dial("1") == "stop; {hold}"
  expect call.dial("2").contains("callback") == heard.contains("callback")
}

test "a new roster changes neither the offer nor its keys, until it's worked out again" {
  var call = answered([:all_busy])
  call.roster([(health, :english)])
  _ = call.dial("12")
  call.roster([(health, :zulu)])
  expect call.stay_silent() == off_duty_offer
  match each("2", "3", "#") {
    "2" => expect call.dial("2") == "stop; callback(zulu.callback_booked) of 13 in zulu [0:2]"
    "3" => expect call.dial("3") == "stop; english zulu.menu_help"
    else => {
      expect call.dial("#") == "stop; {hold}"
      expect call.dial(each("2", "3")) == "stop; tone zulu.invalid_choice"
    }
  }
}

test "closing doesn't hang up on a caller who goes on waiting" {
  var call = answered()
  _ = call.dial("121")
  call.roster([])
  expect call.finish() == closed_offer
  expect call.stay_silent() == closed_offer
  for _ in 0..3 {
    expect call.stay_silent() == hold
    expect call.finish() == closed_offer
  }

  expect call.staff([(health, :zulu)]) == "stop; agent(1) of 13 in zulu [0:2]"
}

test "a held key doesn't answer an offer that has no opening" {
  var call = answered([:not_on_duty], has_notices: true)
  call.roster([(health, :english)])
  _ = call.dial("12" + each("2", "34"))
  expect call.finish() == "tone zulu.invalid_choice"
  expect call.finish() == hold
  expect call.finish() == "zulu.callback_option zulu.other_language_option"
  expect call.dial("3") == "stop; english zulu.menu_help"
}

test "the announcement comes before the first hold, by whichever key, and never again" {
  var call = offered_in_sotho()
  expect call.dial(each("1", "0", "50", "30", "36")) == "stop; sotho.announcement"
  expect call.finish() == sotho_hold
  expect call.finish() == "sotho.all_busy sotho.callback_option"
  expect call.dial(each("1", "*71")) == "stop; {sotho_hold}"
}

test "silence leads to the announcement, which has no silence timer" {
  var call = offered_in_sotho()
  _ = call.stay_silent()
  expect call.handle(:silence(call.turn())) is [_, :play(Prompt { expects_key: false, .. })]
  expect call.report(:silence(call.turn())) == ""
  expect call.finish() == sotho_hold
}

// IsiZulu has these phrases, and the other languages have just their names.
fn answered_with_only(phrases: [Phrase]) -> TestCall {
  var call = TestCall(one_language_plan(two_menus(false), :zulu, phrases), true)
  _ = call.report(:answered)
  call
}

test "a caller whose menu or offer can't be spoken hears the announcement too" {
  (phrases, keys) =
    each(([Phrase.announcement, :all_busy], "1"), ([Phrase.announcement, :question(0)], "12"))
  var call = answered_with_only(phrases)
  expect call.dial(keys) == "stop; zulu.announcement"
  expect call.finish() == "music"
}

test "an apology leads to the announcement if there's no longer an offer to make" {
  var call = answered_with_only([:announcement, :question(0), :all_busy])
  expect call.dial("127") == "stop; tone"
  call.roster([])
  expect call.finish() == "zulu.announcement"
}

test "keys wait for the announcement, and then work as they do on hold" {
  (keys, heard) = each(
    ("0", sotho_hold),
    ("*", all_languages),
    ("#", "sotho.all_busy sotho.callback_option"),
    ("2", sotho_callback),
    ("3", sotho_list),
    ("52", "tone sotho.invalid_choice"),
  )

  var call = offered_in_sotho()
  _ = call.dial("1")
  for key in keys.bytes { expect call.report(:key(key)) == "" }
  expect call.finish() == heard
}

test "a new language has its own announcement, which the remaining keys wait for" {
  var call = offered_in_sotho()
  _ = call.dial("1*60*71")
  expect call.finish() == "tswana.announcement"
  expect call.finish() == sotho_hold
}

test "an announcement doesn't let a held key answer an offer that never played" {
  var call = answered(has_notices: true)
  _ = call.dial("7212")
  expect call.finish() == "sotho.announcement"
  expect call.finish() == "tone sotho.invalid_choice"
}

test "neither end of the announcement has the offer or the cover worked out" {
  var call = offered_in_sotho()
  call.roster([(general, :english)])
  expect call.dial("1") == "stop; sotho.announcement" and call.queue() == health
  expect call.finish() == sotho_hold and call.queue() == health
  expect call.dial("3") == "stop; {sotho_list}"
}

test "an agent interrupts the announcement, which is still owed if the transfer fails" {
  var call = offered_in_sotho()
  _ = call.dial("36" + each("", "2", "*4"))
  announcement = call.turn()
  language = each(Language.sotho, :tswana)
  expect call.staff([(health, :zulu)]) == ""
  expect call.staff([(health, language)]) == "stop; agent(1) of 13 in {language} [0:2]"
  expect call.report(:finished(announcement)) == ""
  expect call.fail_transfer() == "sotho.all_busy sotho.callback_option"
  expect call.dial("1") == "stop; sotho.announcement"
  expect call.finish() == sotho_hold
}

test "the key that began the announcement takes nothing from the offer until that has ended" {
  (key, taken) = each(("2", sotho_callback), ("3", sotho_list))
  var call = offered_in_sotho()
  _ = call.dial("3")
  _ = call.finish()
  expect call.dial(key) == "sotho.announcement"
  expect call.dial(each("", key, "1") + key) == ""
  expect call.finish() == sotho_hold
  expect call.dial(key) == "stop; {taken}"
}

test "the key that began the announcement still counts where it takes nothing from the offer" {
  var call = offered_in_sotho()
  (keys, heard) = each(
    ("*2", "xhosa.all_busy xhosa.callback_option"),
    ("*22", "xhosa.all_busy xhosa.callback_option"),
    ("2*2", sotho_hold),
  )

  _ = call.dial("32{keys}")
  expect call.finish() == heard
}

test "a key that's doubled during the announcement does no more than it would on hold" {
  (keys, heard) =
    each(("33", sotho_list), ("322", sotho_hold), ("*22", "xhosa.all_busy xhosa.callback_option"))

  var call = offered_in_sotho()
  _ = call.dial("1{keys}")
  expect call.finish() == heard
  expect call.dial(keys.last_bytes(1)) == ""
}

test "a doubled key stays doubled through a second announcement, and a new press of it doesn't" {
  (in_first, in_second, heard) = each(
    ("2", "", "tswana.please_hold music"),
    ("", "2", "callback(tswana.callback_booked) of 13 in tswana [0:2]"),
    // The new press is behind the doubled one, and so is cleared.
    ("2", "2", "tswana.please_hold music"),
  )

  var call = offered_in_sotho()
  _ = call.dial("32*61{in_first}")
  expect call.finish() == "tswana.announcement"
  _ = call.dial(in_second)
  expect call.finish() == heard
}

test "any four keys in the announcement end where they would on hold, up to one that's ignored" {
  var hasty = offered_in_sotho()
  _ = hasty.staff([(health, :afrikaans)])
  _ = hasty.stay_silent()
  expect hasty.stay_silent() == "sotho.announcement"
  var patient = copy hasty
  var heard = patient.finish(), has_stopped = false
  for _ in 0..4 {
    key = each("123*#".bytes)
    expect hasty.report(:key(key)) == ""
    if has_stopped { continue }
    match patient.handle(:key(key)).last() {
      some(last) => heard = describe([last])
      none => has_stopped = true
    }
  }

  expect hasty.finish() == heard
  expect hasty.staff([(health, :xhosa)]) == patient.staff([(health, :xhosa)])
}

test "the keys behind one that's ignored after the announcement are cleared, even 0 and *" {
  var call = offered_in_sotho()
  _ = call.dial("133" + each("2", "6", "0", "*", "5"))
  expect call.finish() == sotho_list
  expect call.staff([(health, :xhosa), (health, :tswana)]) == ""
  expect call.dial("#") == "stop; {sotho_list}"
}

// A caller who is hearing an apology, after which a list has every language of the keys 1 to 4.
fn apologizing_before_list() -> TestCall {
  var call = answered()
  _ = call.staff([Language.zulu, :xhosa, :afrikaans, :english].map(language => (health, language)))

  // These are at the greeting, after *, on hold with no language, and in the offer's list.
  expect call.dial(each("94", "8*94", "0A", "8235")).starts_with("stop; tone")
  call
}

test "after a 9 that an apology dropped, a 1, 2 or 3 is invalid once, in each list" {
  var call = apologizing_before_list()
  expect call.dial(each("9", "19")) == ""
  list = call.finish()
  key = each("1", "2", "3")
  expect call.dial(key).starts_with("stop; tone")
  expect call.dial(each("", key, "9{key}")) == ""
  expect call.finish() == list
  expect not call.dial(key).contains("tone")
}

test "any other key after a dropped 9 works as it would without it, and so does the key after that" {
  var call = apologizing_before_list()
  var plain = copy call
  _ = call.dial("9")
  expect call.finish() == plain.finish()
  for key in [each("0", "4", "8", "9", "*", "#"), "1"] { expect call.dial(key) == plain.dial(key) }
}

test "a dropped 9 is forgotten after another key, and once the next prompt has ended" {
  var call = apologizing_before_list()
  match each("another key", "the end", "an early silence") {
    "another key" => _ = (call.dial("95"), call.finish())
    "the end" => _ = (call.dial("9"), call.finish(), call.finish())
    else => {
      _ = (call.dial("9"), call.finish())
      if call.report(:silence(call.turn())) == "" { _ = call.finish() }
    }
  }

  expect not call.dial("1").contains("tone")
}

test "a dropped 9 doesn't refuse a key in a menu or the offer" {
  var call = answered()
  (keys, heard) =
    each(("179", offer), ("1279", "callback(zulu.callback_booked) of 13 in zulu [0:2]"))
  _ = call.dial(keys)
  _ = call.finish()
  expect call.dial("2") == "stop; {heard}"
}

test "a 9 that's an invalid choice itself, or is cleared behind one, doesn't refuse the next key" {
  var call = offered_in_sotho()
  _ = call.dial("13" + each("9", "59"))
  expect call.finish() == "tone sotho.invalid_choice"
  expect call.finish() == sotho_list
  expect call.dial("2") == "stop; {sotho_hold}"
}

// Has two agents come free for a caller with no language, and fails both transfers.
fn fail_two_transfers(edit call: TestCall) {
  _ = call.staff([(general, :english), (general, :sotho)])
  expect call.fail_transfer() == "agent(2) of 10 in any language []"
  expect call.fail_transfer() == "{all_languages} music"
}

test "a dropped 9 outlasts a transfer that cuts off its apology" {
  var call = answered()
  _ = call.dial("0A9")
  fail_two_transfers(edit call)
  expect call.dial("1") == "stop; tone"
}

test "a dropped 9 is forgotten at a transfer that cuts off the list after its apology" {
  var call = answered()
  _ = call.dial("0A9")
  _ = call.finish()
  fail_two_transfers(edit call)
  expect call.dial("1") == "stop; {offer}"
}

test "a caller whose menu can't be spoken hears music before the offer, even if a transfer fails" {
  // Only menu 0 has a notice.
  menus = [two_menus(has_notices: true)[0], two_menus(has_notices: false)[1]]
  recorded = phrases_without([:question(1), :not_recorded, :not_on_duty, :closed])
  var call = TestCall(one_language_plan(menus, :venda, recorded), true)
  _ = call.staff([(grants, :venda)])
  _ = call.report(:answered)
  _ = call.dial("92")
  _ = call.finish()
  expect call.dial("1") == "stop; agent(1) of 11 in venda [0:1]"
  expect call.fail_transfer() == "venda.please_hold music"
  expect call.dial("2") == "stop; tone venda.invalid_choice"
  expect call.finish() == "venda.please_hold music"
  expect call.finish() == "venda.all_busy venda.callback_option"
}

test "a first offer that's put off has the announcement before its hold, and the cover worked out" {
  var call = answered(has_notices: true)
  _ = call.staff([(health, :sotho)])
  _ = call.dial("7")
  _ = call.finish()
  heard = match each("failed transfer", "silence", "apology") {
    "failed transfer" => {
      _ = call.dial("2")
      call.roster([(general, :sotho)])
      call.fail_transfer()
    }
    "silence" => {
      _ = (call.dial("1"), call.finish(), call.stay_silent())
      call.roster([(general, :sotho)])
      call.stay_silent()
    }
    else => {
      _ = call.dial("112")
      expect call.finish() == "tone sotho.invalid_choice"
      call.roster([(general, :sotho)])
      call.finish()
    }
  }

  expect heard == "sotho.announcement" and call.queue() == general
  expect call.finish() == sotho_hold
  expect call.finish() == "sotho.all_busy sotho.callback_option"
}
