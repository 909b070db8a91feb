// Generated callers, who know only what the instructions tell them.

import ./flow { Agent }
import ./helpline { Call, Event, Instruction, Prompt, Transfer }
import ./language { Key, Language }
import ./plan { Phrase }
import ./sample

// Few keys, languages and queues, so that random ones often meet.
table Button | key: Key {
  zero       | '0'
  one        | '1'
  two        | '2'
  three      | '3'
  four       | '4'
  nine       | '9'
  star       | '*'
  hash       | '#'
}

table Speaker | language: Language {
  zulu        | :zulu
  english     | :english
  venda       | :venda
}

table Team | queue: Int {
  general  | 10
  grants   | 11
  health   | 13
}

// Any of the sample's phrases but the language's own name.
type PhraseIndex = Int where 1 <= it <= 12

data Setup {
  missing: List<PhraseIndex>,
  has_notices: Bool,
  can_call_back: Bool,
  staff: List<(Team, Speaker)>,
}

type Phone { call: Call, prompt: Prompt? = none, transfer: Transfer? = none }

fn Phone.new(setup: Setup) -> Phone {
  plan = sample.plan(setup.missing.map(at => sample.phrases[at]), setup.has_notices)
  var phone = Phone { call: Call.new(plan, setup.can_call_back) }
  phone.staff(setup.staff)
  phone
}

fn Phone.report(edit self, event: Event) {
  for instruction in @call.handle(event) {
    match instruction {
      :play(prompt) => (@prompt, @transfer) = (prompt, none)
      :transfer(transfer) => (@prompt, @transfer) = (none, transfer)
      :stop(turn) => expect @prompt?.turn == turn
    }
  }
}

fn Phone.staff(edit self, staff: [(Team, Speaker)]) {
  @report(:agents(List.filled_by(staff.size, id => Agent {
    id,
    queue: staff[id].0.queue,
    language: staff[id].1.language,
  })))
}

fn Phone.finish(edit self) {
  if @prompt is some(prompt) { @report(:finished(prompt.turn)) }
}

fn Phone.hears_tone(self) -> Bool { @prompt is some(prompt) and prompt.sounds.has(:tone) }

fn Phone.hears_notice(self) -> Bool {
  @prompt is some(prompt) and prompt.sounds is [:speech(first)] and first.phrase is :notice(_)
}

fn Phone.hear_notices(edit self) {
  while @hears_notice() { @finish() }
}

test "pressing keys ahead ends where pressing them patiently does, up to the first invalid one" (
  setup: Setup,
  buttons: List<Button>,
) {
  keys = [u8('1')] + buttons.map(button => button.key)

  var patient = Phone.new(setup)
  patient.report(:answered)
  for key in keys {
    if patient.hears_tone() { break }
    patient.report(:key(key))
    patient.hear_notices()
  }

  var hasty = Phone.new(setup)
  for key in keys { hasty.report(:key(key)) }
  hasty.report(:answered)
  hasty.hear_notices()

  // The second round shows that no key was left over.
  for _ in 0..2 {
    expect hasty.prompt?.sounds == patient.prompt?.sounds
    expect hasty.transfer?.handover == patient.transfer?.handover
    hasty.finish()
    patient.finish()
  }
}

// The digits that a prompt tells the caller to press, written out from the phrases' words.
fn announced_digits(prompt: Prompt, is_after_nine: Bool) -> Text {
  recordings =
    prompt.sounds.filter_map(sound => if sound is :speech(recording) { recording } else { none })
  digits = recordings.map(recording => match recording.phrase {
    :language_option if is_after_nine => ["91", "92", "93"][Int(recording.language) - 8]
    :language_option =>
      ["1", "2", "3", "4", "5", "6", "7", "8", "9", "9", "9"][Int(recording.language)]
    :question(0) => "12"
    :question(_) => "129"
    :all_busy => "1"
    :callback_option => "2"
    :other_language_option => "3"
    else => ""
  })

  digits.join("")
}

type Step = press(Button) | finish | silence | staff(List<(Team, Speaker)>) | fail_transfer

test "a menu takes the digits that it announces, and no others" (setup: Setup, steps: List<Step>) {
  var phone = Phone.new(setup)
  phone.report(:answered)
  phone.report(:key('1'))
  var is_after_nine = false
  for step in steps {
    turn = phone.prompt?.turn
    match step {
      :press(button) => phone.report(:key(button.key))
      :finish => phone.finish()
      :silence => if phone.prompt is some(prompt) { phone.report(:silence(prompt.turn)) }
      :staff(staff) => phone.staff(staff)
      :fail_transfer => if phone.transfer is some(transfer) {
        phone.report(:transfer_failed(transfer.turn))
      }
    }

    phone.hear_notices()
    prompt = phone.prompt else continue
    if turn != prompt.turn and step is not :silence { is_after_nine = step is :press(:nine) }
    if not prompt.expects_key { continue }
    for digit in "123456789".bytes {
      var other = copy phone
      other.report(:key(digit))
      expect other.hears_tone() != announced_digits(prompt, is_after_nine).has(digit)
    }
  }
}
