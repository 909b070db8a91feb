import ./language { Language }
import ./plan { Phrase }
import ./test_plans { general, grants, health, one_language_plan, two_menu_plan, two_menus }

fn describe_sound(sound: Sound) -> Text {
  match sound {
    :speech(recording) if recording.phrase is :language_option => recording.language.name
    :speech(recording) => "{recording.language.name}.{recording.phrase}"
    else => "{sound}"
  }
}

fn describe_handover(handover: Handover) -> Text {
  language = handover.language?.name else "any language"
  answers = handover.answers.map(answer => "{answer.menu}:{Char(answer.key)}")
  to = match handover.to {
    :agent(id) => "agent({id})"
    :callback(goodbye) => "callback({describe_sound(:speech(goodbye))})"
  }

  "{to} of {handover.queue} in {language} [{answers.join(" ")}]"
}

pub fn describe(instructions: [Instruction]) -> Text {
  lines = instructions.map(instruction => match instruction {
    :play(prompt) => prompt.sounds.map(describe_sound).join(" ")
    :stop(_) => "stop"
    :transfer(transfer) => describe_handover(transfer.handover)
  })

  lines.join("; ")
}

// A call that answers in words, such as "stop; zulu.question(0) zulu.menu_help". A language's name
// alone stands for its entry in the list.
pub type TestCall { call: Call }

pub fn TestCall.new(plan: Plan, can_call_back: Bool) -> TestCall {
  TestCall { call: Call.new(plan, can_call_back) }
}

pub fn TestCall.handle(edit self, event: Event) -> List<Instruction> { @call.handle(event) }
pub fn TestCall.queue(self) -> QueueId? { @call.queue() }
pub fn TestCall.turn(self) -> Turn { @call.turn }
pub fn TestCall.is_playing(self) -> Bool { @call.is_playing }
pub fn TestCall.flow(self) -> Flow { @call.flow }

pub fn TestCall.report(edit self, event: Event) -> Text { describe(@handle(event)) }
pub fn TestCall.finish(edit self) -> Text { @report(:finished(@turn())) }

// Lets the prompt finish, and its silence timer run out.
pub fn TestCall.stay_silent(edit self) -> Text {
  expect @finish() == ""
  @report(:silence(@turn()))
}

pub fn TestCall.fail_transfer(edit self) -> Text { @report(:transfer_failed(@turn())) }

// Reports these agents as free, and numbers them from 1.
pub fn TestCall.staff(edit self, agents: [(QueueId, Language)]) -> Text {
  @report(:agents(List.filled_by(agents.size, at => {
    Agent { id: at + 1, queue: agents[at].0, language: agents[at].1 }
  })))
}

pub fn TestCall.roster(edit self, pairs: [(QueueId, Language)]) {
  expect @report(:roster(pairs.map(((queue, language)) => Duty { queue, language }))) == ""
}

// Presses the keys, and describes the answer to the last.
pub fn TestCall.dial(edit self, keys: Str) -> Text {
  var last = ""
  for key in keys.bytes { last = @report(:key(key)) }
  last
}

// What callers often hear.
pub const all_languages =
  "zulu xhosa afrikaans english sepedi tswana sotho tsonga swati venda ndebele"

pub const offer = "zulu.all_busy zulu.callback_option"
pub const hold = "zulu.please_hold music"
pub const off_duty_offer = "zulu.not_on_duty zulu.callback_option zulu.other_language_option"
pub const closed_offer = "zulu.closed zulu.callback_option"

pub const sotho_offer = "sotho.all_busy sotho.callback_option sotho.other_language_option"
pub const sotho_hold = "sotho.please_hold music"
pub const sotho_list = "xhosa afrikaans tswana sotho.menu_help"
pub const sotho_callback = "callback(sotho.callback_booked) of 13 in sotho [0:2]"

// A caller who is hearing the greeting.
pub fn answered(missing_in_zulu: [Phrase] = [], has_notices: Bool = false) -> TestCall {
  var call = TestCall(two_menu_plan(missing_in_zulu, has_notices), true)
  _ = call.handle(:answered)
  call
}

// A caller in isiZulu who has been offered English and Tshivenda.
pub fn short_of_agents() -> TestCall {
  var call = answered()
  _ = call.staff([(health, :venda), (grants, :xhosa), (health, :english), (health, :english)])
  expect call.dial("12") == "stop; {offer} zulu.other_language_option"
  call
}

// A caller in Sesotho who has been offered three languages, whose agents have since been taken.
pub fn offered_in_sotho() -> TestCall {
  var call = answered()
  _ = call.staff([(health, :xhosa), (health, :afrikaans), (health, :tswana)])
  expect call.dial("72") == "stop; {sotho_offer}"
  _ = call.staff([])
  call
}

test "a caller chooses a language, answers the menus and holds" {
  var call = TestCall(two_menu_plan(), true)
  expect call.report(:answered) == "greeting {all_languages}"
  expect call.finish() == ""
  expect call.dial("2") == "xhosa.question(0) xhosa.menu_help"
  expect call.finish() == ""
  expect call.dial("2") == "xhosa.all_busy xhosa.callback_option"
  expect call.dial("1") == "stop; xhosa.please_hold music"
  expect call.queue() == health
}

test "a key cuts off the prompt that's playing" {
  var call = answered()
  expect call.handle(:key('4')) is [:stop(1), :play(Prompt { turn: 2, .. })]
}

test "a late or repeated report changes nothing" {
  var call = answered()
  _ = call.dial("12")
  expect call.report(:finished(call.turn() - 1)) == ""
  expect call.report(:answered) == ""
  expect call.is_playing()
}

test "the key that began the offer doesn't book a callback until the offer has ended" {
  var call = answered()
  expect call.dial("12") == "stop; {offer}"
  expect call.dial("2") == "" and call.dial("2") == ""

  // Neither of these reports ends the prompt.
  expect call.staff([(grants, :zulu)]) == "" and call.report(:finished(call.turn() - 1)) == ""
  expect call.dial("2") == ""
  expect call.finish() == ""
  expect call.dial("2") == "callback(zulu.callback_booked) of 13 in zulu [0:2]"
}

test "the key that began the offer doesn't open its list until the offer has ended" {
  var call = short_of_agents()
  expect call.dial("*33") == ""
  expect call.finish() == ""
  expect call.dial("3") == "english venda afrikaans.menu_help"
}

test "the key that opened the list doesn't accept a language until the list has ended" {
  var call = answered()
  _ = call.staff([(health, :afrikaans)])
  expect call.dial("123") == "stop; afrikaans zulu.menu_help"
  expect call.dial("3") == ""
  expect call.finish() == ""
  expect call.dial("3") == "agent(1) of 13 in afrikaans [0:2]"
}

test "a doubled key does nothing on hold, after the agent that it accepted has been taken" {
  var call = answered()
  _ = call.staff([(health, :xhosa), (health, :ndebele)])
  _ = call.dial("123")
  _ = call.staff([])
  (keys, again) = each(("2", "2"), ("93", "3"))
  expect call.dial(keys) == "stop; {hold}"
  expect call.dial(again) == ""
}

test "an offer that no key led to takes the last key again at once" {
  var call = answered()
  _ = call.staff([(health, :xhosa)])
  _ = call.dial("12")
  _ = call.staff([])
  match each("silence", "apology", "music", "failed transfer") {
    "silence" => _ = call.report(:silence(call.turn()))
    "apology" => {
      expect call.dial("7") == "stop; tone zulu.invalid_choice"
      _ = call.finish()
    }
    "music" => {
      expect call.dial("32") == "stop; {hold}"
      _ = call.finish()
    }
    else => {
      _ = call.staff([(health, :zulu)])
      _ = call.fail_transfer()
    }
  }

  expect call.dial("2") == "stop; callback(zulu.callback_booked) of 13 in zulu [0:2]"
}

test "the announcement comes before the first hold, by whichever key, and never again" {
  var call = offered_in_sotho()
  expect call.dial(each("1", "0", "50", "30", "36")) == "stop; sotho.announcement"
  expect call.finish() == sotho_hold
  expect call.finish() == "sotho.all_busy sotho.callback_option"
  expect call.dial(each("1", "*71")) == "stop; {sotho_hold}"
}

test "silence leads to the announcement, which has no silence timer" {
  var call = offered_in_sotho()
  _ = call.stay_silent()
  expect call.handle(:silence(call.turn())) is [_, :play(Prompt { expects_key: false, .. })]
  expect call.report(:silence(call.turn())) == ""
  expect call.finish() == sotho_hold
}

// IsiZulu has these phrases, and the other languages have just their names.
fn answered_with_only(phrases: [Phrase]) -> TestCall {
  var call = TestCall(one_language_plan(two_menus(false), :zulu, phrases), true)
  _ = call.report(:answered)
  call
}

test "a caller whose menu or offer can't be spoken hears the announcement too" {
  (phrases, keys) =
    each(([Phrase.announcement, :all_busy], "1"), ([Phrase.announcement, :question(0)], "12"))
  var call = answered_with_only(phrases)
  expect call.dial(keys) == "stop; zulu.announcement"
  expect call.finish() == "music"
}

test "an apology leads to the announcement if there's no longer an offer to make" {
  var call = answered_with_only([:announcement, :question(0), :all_busy])
  expect call.dial("127") == "stop; tone"
  call.roster([])
  expect call.finish() == "zulu.announcement"
}

test "keys wait for the announcement, and then work as they do on hold" {
  (keys, heard) = each(
    ("0", sotho_hold),
    ("*", all_languages),
    ("#", "sotho.all_busy sotho.callback_option"),
    ("2", sotho_callback),
    ("3", sotho_list),
    ("52", "tone sotho.invalid_choice"),
  )

  var call = offered_in_sotho()
  _ = call.dial("1")
  for key in keys.bytes { expect call.report(:key(key)) == "" }
  expect call.finish() == heard
}

test "a new language has its own announcement, which the remaining keys wait for" {
  var call = offered_in_sotho()
  _ = call.dial("1*60*71")
  expect call.finish() == "tswana.announcement"
  expect call.finish() == sotho_hold
}

test "neither end of the announcement has the offer or the cover worked out" {
  var call = offered_in_sotho()
  call.roster([(general, :english)])
  expect call.dial("1") == "stop; sotho.announcement" and call.queue() == health
  expect call.finish() == sotho_hold and call.queue() == health
  expect call.dial("3") == "stop; {sotho_list}"
}

test "an agent interrupts the announcement, which is still owed if the transfer fails" {
  var call = offered_in_sotho()
  _ = call.dial("36" + each("", "2", "*4"))
  announcement = call.turn()
  language = each(Language.sotho, :tswana)
  expect call.staff([(health, :zulu)]) == ""
  expect call.staff([(health, language)]) == "stop; agent(1) of 13 in {language} [0:2]"
  expect call.report(:finished(announcement)) == ""
  expect call.fail_transfer() == "sotho.all_busy sotho.callback_option"
  expect call.dial("1") == "stop; sotho.announcement"
  expect call.finish() == sotho_hold
}

test "the key that began the announcement takes nothing from the offer until that has ended" {
  (key, taken) = each(("2", sotho_callback), ("3", sotho_list))
  var call = offered_in_sotho()
  _ = call.dial("3")
  _ = call.finish()
  expect call.dial(key) == "sotho.announcement"
  expect call.dial(each("", key, "1") + key) == ""
  expect call.finish() == sotho_hold
  expect call.dial(key) == "stop; {taken}"
}

test "the key that began the announcement still counts where it takes nothing from the offer" {
  var call = offered_in_sotho()
  (keys, heard) = each(
    ("*2", "xhosa.all_busy xhosa.callback_option"),
    ("*22", "xhosa.all_busy xhosa.callback_option"),
    ("2*2", sotho_hold),
  )

  _ = call.dial("32{keys}")
  expect call.finish() == heard
}

test "a key that's doubled during the announcement does no more than it would on hold" {
  (keys, heard) =
    each(("33", sotho_list), ("322", sotho_hold), ("*22", "xhosa.all_busy xhosa.callback_option"))

  var call = offered_in_sotho()
  _ = call.dial("1{keys}")
  expect call.finish() == heard
  expect call.dial(keys.last_bytes(1)) == ""
}

test "a doubled key stays doubled through a second announcement, and a new press of it doesn't" {
  (in_first, in_second, heard) = each(
    ("2", "", "tswana.please_hold music"),
    ("", "2", "callback(tswana.callback_booked) of 13 in tswana [0:2]"),
    // The new press is behind the doubled one, and so is cleared.
    ("2", "2", "tswana.please_hold music"),
  )

  var call = offered_in_sotho()
  _ = call.dial("32*61{in_first}")
  expect call.finish() == "tswana.announcement"
  _ = call.dial(in_second)
  expect call.finish() == heard
}

test "any four keys in the announcement end where they would on hold, up to one that's ignored" {
  var hasty = offered_in_sotho()
  _ = hasty.staff([(health, :afrikaans)])
  _ = hasty.stay_silent()
  expect hasty.stay_silent() == "sotho.announcement"
  var patient = copy hasty
  var heard = patient.finish(), has_stopped = false
  for _ in 0..4 {
    key = each("123*#".bytes)
    expect hasty.report(:key(key)) == ""
    if has_stopped { continue }
    match patient.handle(:key(key)).last() {
      some(last) => heard = describe([last])
      none => has_stopped = true
    }
  }

  expect hasty.finish() == heard
  expect hasty.staff([(health, :xhosa)]) == patient.staff([(health, :xhosa)])
}

test "the keys behind one that's ignored after the announcement are cleared, even 0 and *" {
  var call = offered_in_sotho()
  _ = call.dial("133" + each("2", "6", "0", "*", "5"))
  expect call.finish() == sotho_list
  expect call.staff([(health, :xhosa), (health, :tswana)]) == ""
  expect call.dial("#") == "stop; {sotho_list}"
}

// A caller who is hearing an apology, after which a list has every language of the keys 1 to 4.
fn apologizing_before_list() -> TestCall {
  var call = answered()
  _ = call.staff([Language.zulu, :xhosa, :afrikaans, :english].map(language => (health, language)))

  // These are at the greeting, after *, on hold with no language, and in the offer's list.
  expect call.dial(each("94", "8*94", "0A", "8235")).starts_with("stop; tone")
  call
}

test "after a 9 that an apology dropped, a 1, 2 or 3 is invalid once, in each list" {
  var call = apologizing_before_list()
  expect call.dial(each("9", "19")) == ""
  list = call.finish()
  key = each("1", "2", "3")
  expect call.dial(key).starts_with("stop; tone")
  expect call.dial(each("", key, "9{key}")) == ""
  expect call.finish() == list
  expect not call.dial(key).contains("tone")
}

test "any other key after a dropped 9 works as it would without it, and so does the key after that" {
  var call = apologizing_before_list()
  var plain = copy call
  _ = call.dial("9")
  expect call.finish() == plain.finish()
  for key in [each("0", "4", "8", "9", "*", "#"), "1"] { expect call.dial(key) == plain.dial(key) }
}

test "a dropped 9 is forgotten after another key, and once the next prompt has ended" {
  var call = apologizing_before_list()
  match each("another key", "the end", "an early silence") {
    "another key" => _ = (call.dial("95"), call.finish())
    "the end" => _ = (call.dial("9"), call.finish(), call.finish())
    else => {
      _ = (call.dial("9"), call.finish())
      if call.report(:silence(call.turn())) == "" { _ = call.finish() }
    }
  }

  expect not call.dial("1").contains("tone")
}

test "a dropped 9 doesn't refuse a key in a menu or the offer" {
  var call = answered()
  (keys, heard) =
    each(("179", offer), ("1279", "callback(zulu.callback_booked) of 13 in zulu [0:2]"))
  _ = call.dial(keys)
  _ = call.finish()
  expect call.dial("2") == "stop; {heard}"
}

test "a 9 that's an invalid choice itself, or is cleared behind one, doesn't refuse the next key" {
  var call = offered_in_sotho()
  _ = call.dial("13" + each("9", "59"))
  expect call.finish() == "tone sotho.invalid_choice"
  expect call.finish() == sotho_list
  expect call.dial("2") == "stop; {sotho_hold}"
}

// Has two agents come free for a caller with no language, and fails both transfers.
fn fail_two_transfers(edit call: TestCall) {
  _ = call.staff([(general, :english), (general, :sotho)])
  expect call.fail_transfer() == "agent(2) of 10 in any language []"
  expect call.fail_transfer() == "{all_languages} music"
}

test "a dropped 9 outlasts a transfer that cuts off its apology" {
  var call = answered()
  _ = call.dial("0A9")
  fail_two_transfers(edit call)
  expect call.dial("1") == "stop; tone"
}

test "a dropped 9 is forgotten at a transfer that cuts off the list after its apology" {
  var call = answered()
  _ = call.dial("0A9")
  _ = call.finish()
  fail_two_transfers(edit call)
  expect call.dial("1") == "stop; {offer}"
}
