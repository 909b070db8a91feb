// Generated callers, who know only what the instructions tell them.

import random { Rng }

import ./flow { Agent, Duty }
import ./generated { Setup }
import ./helpline { Call, Event, Prompt, Transfer }
import ./plan { Menu, Recording }

type Phone { call: Call, prompt: Prompt? = none, transfer: Transfer? = none }

fn Phone.new(setup: Setup, agents: [Agent], roster: List<Duty>?) -> Phone {
  var phone = Phone { call: Call.new(setup.plan(), setup.can_call_back) }
  phone.report(:agents(agents))
  if roster is some(duties) { phone.report(:roster(duties)) }
  phone
}

fn Phone.report(edit self, event: Event) {
  for instruction in @call.handle(event) {
    match instruction {
      :play(prompt) => (@prompt, @transfer) = (prompt, none)
      :transfer(transfer) => (@prompt, @transfer) = (none, transfer)
      :stop(turn) => expect @prompt?.turn == turn
    }
  }
}

fn Phone.finish(edit self) {
  if @prompt is some(prompt) { @report(:finished(prompt.turn)) }
}

fn Phone.hears_tone(self) -> Bool { @prompt is some(prompt) and prompt.sounds.has(:tone) }

fn Phone.hears_notice_or_announcement(self) -> Bool {
  @prompt is some(prompt)
    and prompt.sounds is [:speech(first)]
    and first.phrase is :notice(_) | :announcement
}

fn Phone.hears_languages(self) -> Bool {
  @prompt is some(prompt)
    and prompt.sounds.any(sound => sound is :speech(Recording { phrase: :language_option, .. }))
}

// Whether the caller hears the offer, the announcement or music.
fn Phone.is_waiting(self) -> Bool {
  @prompt is some(prompt) and prompt.sounds.any(sound => {
    sound is :music | :speech(Recording {
      phrase: :all_busy | :not_on_duty | :closed | :callback_option | :other_language_option
        | :announcement,
      ..,
    })
  })
}

fn Phone.finish_prompts_that_hold_keys(edit self) {
  while @hears_notice_or_announcement() { @finish() }
}

// Fails a transfer, ends an apology, a notice or the announcement, or stays silent in a menu. Music
// plays on, and so does the list of languages.
fn Phone.go_on_without_key(edit self) {
  if @transfer is some(transfer) {
    @report(:transfer_failed(transfer.turn))
  } else if @hears_tone() or @hears_notice_or_announcement() {
    @finish()
  } else if @prompt is some(prompt) and prompt.expects_key and not @hears_languages() {
    turn = prompt.turn
    @finish()
    @report(:silence(turn))
  }
}

fn Phone.expect_unanswered_offer(self) {
  expect @transfer?.handover.to is not some(:callback(_))

  // Once in a queue, the caller never gets as far as a list of languages.
  expect @call.queue() is none or @is_waiting() or @hears_tone()
}

// Has ten callers key their way through one helpline's menus, with a `pause` after each key, and
// expects that none of them answers the offer.
fn key_through_menus(seed: u32, pause: fn(edit Phone, edit Rng)) {
  var rng = random.new(seed)
  setup = Setup.draw(edit rng)
  for _ in 0..10 {
    var phone = Phone.new(setup, setup.draw_agents(edit rng), setup.draw_first_roster(edit rng))
    phone.report(:answered)
    for key in setup.draw_route(edit rng) {
      phone.report(:key(key))
      phone.expect_unanswered_offer()
      pause(edit phone, edit rng)
      phone.expect_unanswered_offer()
    }
  }
}

// The digits that a prompt tells the caller to press, written out from the phrases' words.
fn announced_digits(prompt: Prompt, menus: [Menu], is_after_nine: Bool) -> Text {
  recordings =
    prompt.sounds.filter_map(sound => if sound is :speech(recording) { recording } else { none })
  digits = recordings.map(recording => match recording.phrase {
    :language_option if is_after_nine => ["91", "92", "93"][Int(recording.language) - 8]
    :language_option =>
      ["1", "2", "3", "4", "5", "6", "7", "8", "9", "9", "9"][Int(recording.language)]
    :question(id) => menus[id].choices.map(choice => "{Char(choice.key)}").join("")
    :all_busy | :not_on_duty | :closed => "1"
    // In an offer with no opening, 1 still waits.
    :callback_option => "12"
    :other_language_option => "13"
    else => ""
  })

  digits.join("")
}

test "pressing keys ahead ends where pressing them patiently does, up to the first invalid one" (
  seed: u32,
) {
  var rng = random.new(seed)
  setup = Setup.draw(edit rng)
  agents = setup.draw_agents(edit rng)
  roster = setup.draw_first_roster(edit rng)
  var keys = setup.draw_first_keys(edit rng)
  for _ in 0..rng.below(12) { keys += setup.draw_keys(edit rng) }

  var patient = Phone.new(setup, agents, roster)
  patient.report(:answered)
  for key in keys {
    if patient.hears_tone() { break }

    // The offer's 2 and 3 are invalid when they're held, as A is anywhere.
    needs_offer = key is '2' | '3' and patient.is_waiting() and not patient.hears_languages()
    patient.report(:key(if needs_offer { 'A' } else { key }))
    patient.finish_prompts_that_hold_keys()
  }

  var hasty = Phone.new(setup, agents, roster)
  for key in keys { hasty.report(:key(key)) }
  hasty.report(:answered)
  hasty.finish_prompts_that_hold_keys()

  // The second round shows that no key was left over.
  for _ in 0..2 {
    expect hasty.prompt?.sounds == patient.prompt?.sounds
    expect hasty.transfer?.handover == patient.transfer?.handover
    was_apology = patient.hears_tone()
    hasty.finish()
    patient.finish()

    // Only the patient caller can have had an offer yet, so the other gets hold in place of this
    // one.
    if was_apology and patient.is_waiting() and patient.prompt?.expects_key == true {
      patient.report(:key('1'))
    }
  }
}

test "keys for the menus never answer the offer, whichever recordings are missing" (seed: u32) {
  key_through_menus(seed, (edit phone, edit rng) => {
    if rng.below(2) == 0 { phone.finish_prompts_that_hold_keys() }
  })
}

test "keys for the menus never answer the offer after a silence, an apology or a failed transfer" (
  seed: u32,
) {
  key_through_menus(seed, (edit phone, edit rng) => {
    for _ in 0..rng.below(4) { phone.go_on_without_key() }
  })
}

test "a menu takes just the digits that it announces, less a list's 1 to 3 after a dropped 9" (
  seed: u32,
) {
  var rng = random.new(seed)
  setup = Setup.draw(edit rng)
  var phone = Phone.new(setup, setup.draw_agents(edit rng), setup.draw_first_roster(edit rng))
  phone.report(:answered)
  var is_after_nine = false, is_after_dropped_nine = false
  for step in setup.draw_steps(edit rng) {
    turn = phone.prompt?.turn
    was_apology = phone.hears_tone()
    match step {
      :press(key) => phone.report(:key(key))
      :finish => phone.finish()
      :silence => if phone.prompt is some(prompt) { phone.report(:silence(prompt.turn)) }
      :staff(agents) => phone.report(:agents(agents))
      :roster(roster) => phone.report(:roster(roster))
      :fail_transfer => if phone.transfer is some(transfer) {
        phone.report(:transfer_failed(transfer.turn))
      }
    }

    phone.finish_prompts_that_hold_keys()
    if step is :press(key) {
      is_after_dropped_nine = was_apology and key == '9'
    } else if not was_apology
        and turn is not none
        and (step is :finish or turn != phone.prompt?.turn) {
      is_after_dropped_nine = false
    }

    prompt = phone.prompt else continue
    if turn != prompt.turn and step is not :silence { is_after_nine = step is :press('9') }
    if not prompt.expects_key { continue }
    for digit in "123456789".bytes {
      var other = copy phone
      other.report(:key(digit))
      is_announced = announced_digits(prompt, setup.menus, is_after_nine).has(digit)
      is_refused = is_after_dropped_nine and phone.hears_languages() and digit <= '3'
      expect other.hears_tone() == (not is_announced or is_refused)
    }
  }
}
