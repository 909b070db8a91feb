// A plain version of the call flow, as README.md and NOTES.md describe it. It shares no logic with
// the library, which has to give exactly the same instructions.

import random

import ./flow { Agent, Answer, Destination, Duty, Handover }
import ./generated { Setup }
import ./helpline { Call, Event, Instruction, Prompt, Transfer }
import ./language { Key, Language }
import ./plan { MenuId, Phrase, QueueId, Recording }
import ./prompt { Sound }

const language_keys: List<(Text, Language)> = [
  ("1", :zulu),
  ("2", :xhosa),
  ("3", :afrikaans),
  ("4", :english),
  ("5", :sepedi),
  ("6", :tswana),
  ("7", :sotho),
  ("8", :tsonga),
  ("91", :swati),
  ("92", :venda),
  ("93", :ndebele),
]

type Place = ringing | changing_language | menu | offer | accepting_language | hold | gone(Handover)

type Model {
  setup: Setup,
  place: Place = :ringing,
  turn: Size = 0,
  is_playing: Bool = false,
  language: Language? = none,
  accepted: Language? = none,
  offered: List<Language> = [],
  // The languages that were on duty in the queue that they wait in, when the offer was worked out.
  at_work: List<Language> = [],
  has_played_offer: Bool = false,
  // The first of a language's two keys, once it has been pressed.
  prefix: Text = "",
  menu: MenuId = 0,
  answers: List<Answer> = [],
  queue: QueueId? = none,
  waits_in: QueueId? = none,
  roster: List<Duty>? = none,
  agents: List<Agent> = [],
  failed_agents: List<Int> = [],
  has_callback_failed: Bool = false,
  heard_notices: List<(Language?, MenuId)> = [],
  heard_announcements: List<Language?> = [],
  // Each has the keys that began the prompts which it has waited for.
  keys: List<(Key, List<Key?>)> = [],
  // The last key that this event has used, and the one that began the latest prompt.
  used_key: Key? = none,
  began_by: Key? = none,
  silences: Int = 0,
  is_sorry: Bool = false,
  // How many prompts have begun, and which of them was an apology that had the last key, if a 9.
  prompts: Int = 0,
  nine_during: Int? = none,
}

fn Model.speech(self, phrases: [Phrase]) -> List<Sound> {
  language = @language else return []
  wanted = phrases.map(phrase => Recording { language, phrase })
  wanted
    .filter(recording => @setup.recordings.has(recording))
    .map(recording => Sound.speech(recording))
}

fn Model.has(self, phrases: [Phrase]) -> Bool { @speech(phrases).size == phrases.size }

fn Model.owes_notice(self) -> Bool {
  @setup.menus[@menu].has_notice and not @heard_notices.has((@language, @menu))
}

fn Model.is_in_notice(self) -> Bool {
  @place is :menu and @owes_notice() and @has([:notice(@menu)])
}

fn Model.is_in_announcement(self) -> Bool {
  @place is :hold and @has([:announcement]) and not @heard_announcements.has(@language)
}

fn Model.holds_keys(self) -> Bool {
  @place is :ringing or @is_in_notice() or @is_in_announcement()
}

fn Model.can_ask(self) -> Bool { not @owes_notice() and @has([:question(@menu)]) }
fn Model.is_waiting(self) -> Bool { @place is :offer | :accepting_language | :hold }

fn Model.is_busy(self) -> Bool { @at_work.any(language => @language == language) }

fn Model.has_callback(self) -> Bool {
  @setup.can_call_back
    and not @has_callback_failed
    and @has([:callback_option, :callback_booked])
    and (@has([:all_busy]) or not @is_busy())
}

fn Model.offer(self) -> List<Sound> {
  var phrases: List<Phrase> = [:not_on_duty]
  if @is_busy() { phrases = [:all_busy] }
  if @at_work.size == 0 and @has([:closed]) { phrases = [:closed] }
  if @has_callback() { phrases.push(:callback_option) }
  if @offered.size > 0 { phrases.push(:other_language_option) }
  @speech(phrases)
}

// The languages that can be chosen now, with their keys.
fn Model.listed(self) -> List<(Text, Language)> {
  language_keys.filter(((keys, language)) => {
    keys.starts_with(@prefix) and (@place is not :accepting_language or @offered.has(language))
  })
}

fn Model.sounds(self) -> List<Sound> {
  if @is_sorry { return [Sound.tone] + @speech([:invalid_choice]) }

  list =
    @listed().map(((_, language)) => Sound.speech(Recording { language, phrase: :language_option }))
  match @place {
    :changing_language if @language is none and @prefix == "" => [Sound.greeting] + list
    :changing_language => list
    :accepting_language => list + @speech([:menu_help])
    :menu if @is_in_notice() => @speech([:notice(@menu)])
    :menu if @can_ask() => @speech([:question(@menu), :menu_help])
    :menu => @speech([:not_recorded])
    :offer => @offer()
    :hold if @is_in_announcement() => @speech([:announcement])
    :hold if @language is none => list + [Sound.music]
    :hold => @speech([:please_hold]) + [Sound.music]
    :ringing | :gone(_) => []
  }
}

fn Model.hand_over(edit self, to: Destination, in_queue: QueueId?, language: Language?) {
  queue = in_queue else panic("only a caller in a queue is handed over")
  @place = :gone(Handover { to, queue, language, answers: @answers })
  @is_sorry = false
}

fn Model.team(self, queue: QueueId?) -> List<Agent> {
  @agents.filter(agent => queue == agent.queue and not @failed_agents.has(agent.id))
}

fn Model.on_duty(self, queue: QueueId?) -> List<Language> {
  roster = @roster else return Language.all
  roster.filter(duty => queue == duty.queue).map(duty => duty.language)
    + @team(queue).map(agent => agent.language)
}

fn Model.connect(edit self) -> Bool {
  team = @team(@queue) + @team(@waits_in)
  if team.first_where(agent => @language is none or @language == agent.language) is some(agent) {
    @hand_over(:agent(agent.id), agent.queue, @language)
  } else if team.first_where(agent => @accepted == agent.language) is some(agent) {
    @hand_over(:agent(agent.id), agent.queue, @accepted)
  } else {
    return false
  }

  true
}

fn Model.join_queue(edit self) {
  @prefix = ""
  if @queue is none { @queue = @setup.menus[@menu].person_queue }
  desk = @setup.menus[0].person_queue
  @waits_in = if @on_duty(@queue).size == 0 and @on_duty(desk).size > 0 { desk } else { @queue }
  if @connect() { return }
  @at_work = @on_duty(@waits_in)
  @offered = if @is_busy() and @has([:all_busy, :other_language_option]) {
    @team(@waits_in).map(agent => agent.language)
  } else if not @is_busy() and @has([:other_language_option]) {
    @at_work
  } else {
    []
  }

  @place = if @offer().size > 0 { :offer } else { :hold }
}

fn Model.get_person(edit self) {
  if @is_waiting() { @place = :hold } else { @join_queue() }
}

// Goes to the caller's queue if they have one, and otherwise to their menu if it can be spoken.
fn Model.go_on(edit self) {
  @place = :menu
  if @queue is not none {
    @join_queue()
  } else if @sounds().is_empty() {
    @join_queue()
    if @is_waiting() { @place = :hold }
  }
}

// Whether this is a 1, 2 or 3 in a list that's still playing, after an apology whose last key
// was 9.
fn Model.refuses(self, key: Key) -> Bool {
  key is '1' | '2' | '3'
    and @is_playing
    and @nine_during == @prompts - 1
    and @sounds().any(sound => sound is :speech(Recording { phrase: :language_option, .. }))
}

fn Model.pick_language(edit self, key: Key) {
  if key == '9' and @listed().any(((keys, _)) => keys.size == 2) {
    @prefix = "9"
    return
  }

  found = @listed().filter(((keys, _)) => keys == "{@prefix}{Char(key)}")
  @prefix = ""
  [(_, language)] = found else {
    @is_sorry = true
    return
  }

  if @place is :changing_language {
    (@language, @accepted) = (language, none)
    @go_on()
  } else {
    @accepted = language
    if not @connect() { @place = :hold }
  }
}

fn Model.answer(edit self, key: Key) {
  [choice] = @setup.menus[@menu].choices.filter(choice => choice.key == key) else {
    @is_sorry = true
    return
  }

  @answers.push(Answer { menu: @menu, key })
  match choice.target {
    :queue(queue) => @queue = queue
    :menu(next) => {
      @menu = next
      while @answers.any(answer => answer.menu == next) { _ = @answers.pop() }
    }
  }

  @go_on()
}

fn Model.repeat(edit self) {
  @prefix = ""
  if @place is :offer | :hold { @join_queue() }
}

fn Model.use_key(edit self, key: Key) {
  @silences = 0
  if @place is :hold and @language is none and key is '1'..='9' and not @refuses(key) {
    @use_key('*')
  }

  @used_key = key
  match (key, @place) {
    _ if @refuses(key) => @is_sorry = true
    ('0', _) => @get_person()
    ('*', _) => (@place, @prefix) = (:changing_language, "")
    ('#', _) => @repeat()
    (_, :changing_language | :accepting_language) => @pick_language(key)
    (_, :menu) if @can_ask() => @answer(key)
    ('1', :offer | :hold) => @place = :hold
    (_, :offer | :hold) if not @has_played_offer => @is_sorry = true
    ('2', :offer | :hold) if @has_callback() and @language is some(language) =>
      @hand_over(:callback(Recording { language, phrase: :callback_booked }), @queue, language)
    ('3', :offer | :hold) if @offered.size > 0 => (@place, @prefix) = (:accepting_language, "")
    else => @is_sorry = true
  }
}

fn Model.use_keys(edit self) -> Bool {
  var has_used_any = false
  while @keys.size > 0 and not @holds_keys() {
    (key, waited_for) = @keys.remove(0)
    if @is_sorry or @place is :gone(_) { continue }
    if (waited_for.has(key) or @used_key == key) and @takes_from_offer(key) {
      @keys.clear()
      break
    }

    @use_key(key)
    has_used_any = true
  }

  has_used_any
}

// Returns whether the event itself calls for a new prompt or a transfer. Keys are used afterward.
fn Model.react(edit self, event: Event) -> Bool {
  match event {
    :answered if @place is :ringing => @place = :changing_language
    :key(key) => {
      if key == '0' { @is_sorry = false }
      @keys.push((key, if @holds_keys() { [@began_by] } else { [] }))
      return false
    }
    :finished(turn) if turn == @turn => {
      @is_playing = false
      if @is_in_notice() {
        @heard_notices.push((@language, @menu))
        @go_on()
      } else if @is_in_announcement() {
        @heard_announcements.push(@language)
      } else if @is_sorry or @place is :hold {
        @is_sorry = false
        @repeat()
      } else {
        return false
      }
    }
    :silence(turn) if turn == @turn and @expects_key() => {
      @silences += 1
      if @silences >= 2 { @get_person() }
    }
    :agents(agents) => {
      (@agents, @failed_agents) = (agents, [])
      return @is_waiting() and @connect()
    }
    :roster(roster) => {
      @roster = roster
      return false
    }
    :transfer_failed(turn) if turn == @turn and @place is :gone(handover) => {
      if handover.to is :agent(id) { @failed_agents.push(id) } else { @has_callback_failed = true }
      @join_queue()
    }
    else => return false
  }

  true
}

fn Model.expects_key(self) -> Bool {
  not @is_sorry and not @is_in_notice() and @place is not :ringing | :hold | :gone(_)
}

fn Model.ignores(self, key: Key) -> Bool {
  @is_playing
    and not @is_sorry
    and not @holds_keys()
    and @began_by == key
    and @takes_from_offer(key)
}

// Tries the key on a copy, to see whether it would book, open the other languages or accept one.
fn Model.takes_from_offer(self, key: Key) -> Bool {
  var trial = Model { ..self, accepted: none }
  trial.use_key(key)
  trial.place is :gone(Handover { to: :callback(_), .. })
    or (trial.place is :accepting_language and @place is not :accepting_language)
    or trial.accepted is not none
}

fn Model.handle(edit self, event: Event) -> List<Instruction> {
  if event is :key(key) and @ignores(key) { return [] }

  is_nine_in_apology = event is :key('9') and @is_sorry
  is_unasked = event is :transfer_failed(_) | :silence(_) or (event is :finished(_) and @is_sorry)
  @used_key = none
  has_reacted = @react(event)
  if has_reacted and is_unasked and @place is :offer and not @has_played_offer { @place = :hold }
  has_used_keys = @use_keys()
  if event is :key(_) {
    @nine_during = if is_nine_in_apology { @prompts } else { none }
  }

  if not has_reacted and not has_used_keys { return [] }

  stop: List<Instruction> = if @is_playing { [:stop(@turn)] } else { [] }
  @turn += 1
  @began_by = @used_key
  for edit held in @keys { held.1.push(@began_by) }
  @is_playing = @place is not :gone(_)
  if @place is :gone(handover) {
    return stop + [Instruction.transfer(Transfer { turn: @turn, handover })]
  }

  @prompts += 1
  if @sounds() == @offer() { @has_played_offer = true }
  stop + [Instruction.play(Prompt { turn: @turn, sounds: @sounds(), expects_key: @expects_key() })]
}

// Makes one random call on both, and shows `watch` the model before and after each event.
fn compare_call(seed: u32, watch: fn(Model, Event, Model)) {
  var rng = random.new(seed)
  setup = Setup.draw(edit rng)
  var call = Call.new(setup.plan(), setup.can_call_back), model = Model { setup }
  picked_up_at = rng.below(3) * rng.below(3)
  for at, step in setup.draw_steps(edit rng) {
    var events = List<Event>()
    if at == 0 { events.push(:agents(setup.draw_agents(edit rng))) }
    if at == 0 and setup.draw_first_roster(edit rng) is some(roster) {
      events.push(:roster(roster))
    }

    if at == picked_up_at or rng.below(50) == 0 { events.push(:answered) }

    // Some reports are about the wrong turn, and some events come twice, keys above all.
    turn = if rng.below(10) == 0 { rng.below(model.turn + 2) } else { model.turn }
    next: Event = match step {
      :press(key) => :key(key)
      :finish => :finished(turn)
      :silence => :silence(turn)
      :staff(agents) => :agents(agents)
      :roster(roster) => :roster(roster)
      :fail_transfer => :transfer_failed(turn)
    }

    is_repeated = rng.below(if step is :press(_) { 5 } else { 20 }) == 0
    events.grow_by(if is_repeated { 2 } else { 1 }, next)
    for event in events {
      before = copy model
      expect call.handle(event) == model.handle(event)
      expect call.queue() == if model.place is :gone(_) { none } else { model.waits_in }
      watch(before, event, model)
    }
  }
}

test "the library gives the same instructions as the plain version" (seed: u32) {
  compare_call(seed, (_, _, _) => {})
}

// Names the rare things that happened in one event.
fn rare_cases(before: Model, event: Event, after: Model) -> List<Text> {
  var cases = List<Text>()
  if event is :key(key) and before.ignores(key) {
    cases.push("a doubled {Char(key)} at {before.place}")
  }

  if event is :key(key) and before.refuses(key) {
    cases.push("a key refused after a dropped 9 at {before.place}")
  }

  if after.turn == before.turn { return cases }

  if 0 < after.answers.size < before.answers.size { cases.push("back to a later menu") }
  if before.keys.size > 1 and after.is_sorry { cases.push("an invalid key pressed ahead") }
  if before.language != after.language and after.answers.size > 1 {
    cases.push("a late change of language")
  }

  if after.has_callback_failed != before.has_callback_failed and after.answers.size > 0 {
    cases.push("a failed callback")
  }

  if after.failed_agents.size > before.failed_agents.size
      and after.agents.count(
        agent => after.failed_agents.last() == agent.id and after.queue == agent.queue
      ) > 1 {
    cases.push("a failed agent who is listed twice")
  }

  if before.waits_in != before.queue and after.waits_in == after.queue {
    cases.push("cover ending")
  }

  if after.waits_in != after.queue and after.place is :gone(handover) {
    cases.push(match handover.to {
      :callback(_) => "a callback under cover"
      :agent(_) if after.queue == handover.queue => "their own team's agent under cover"
      :agent(_) => "the front desk's agent under cover"
    })
  }

  if before.is_in_announcement() and before.keys.size > 0 {
    if after.is_in_announcement() and after.keys.size > 0 {
      cases.push("a key held through two announcements")
    }

    if event is :finished(_)
        and before.keys is [(key, _), ..]
        and before.began_by == key
        and before.takes_from_offer(key) {
      cases.push("a doubled {Char(key)} held for the announcement")
      if before.keys.size > 1 { cases.push("keys held behind a doubled one") }
    }

    if after.place is :gone(_) and event is :agents(_) {
      cases.push("held keys cleared by an agent")
    }

    if after.place is :gone(Handover { to: :callback(_), .. }) { cases.push("a held callback") }
  }

  language = after.language else return cases
  if after.place is :menu and after.sounds() == after.speech([:not_recorded]) {
    cases.push("a menu missing in {language}")
  }

  if after.place is :offer and not after.is_busy() and after.sounds() is [:speech(first), ..] {
    cases.push("{if after.at_work.size == 0 { "closed" } else { "off duty" }}, from {first.phrase}")
  }

  if after.place is :hold and not after.is_busy() and after.offer().size == 0 {
    cases.push("no opening and no options")
  }

  if before.place is :hold and before.language is none { cases.push("a language chosen on hold") }
  if after.accepted is some(accepted) and before.accepted != accepted {
    cases.push("accepting {accepted}")
  }

  cases
}

const expected_rare_cases: List<Text> = [
  // Menus and languages.
  "back to a later menu",
  "an invalid key pressed ahead",
  "a late change of language",
  "a language chosen on hold",
  // Doubled keys.
  "a doubled 2 at offer",
  "a doubled 2 at hold",
  "a doubled 3 at offer",
  "a doubled 3 at hold",
  "a doubled 3 at accepting_language",
  // A dropped 9.
  "a key refused after a dropped 9 at changing_language",
  "a key refused after a dropped 9 at accepting_language",
  "a key refused after a dropped 9 at hold",
  // The announcement.
  "a held callback",
  "a doubled 2 held for the announcement",
  "a doubled 3 held for the announcement",
  "keys held behind a doubled one",
  "a key held through two announcements",
  "held keys cleared by an agent",
  // Failed transfers.
  "a failed callback",
  "a failed agent who is listed twice",
  // Cover.
  "the front desk's agent under cover",
  "their own team's agent under cover",
  "a callback under cover",
  "cover ending",
  // The first recording of an offer when the caller's language isn't on duty.
  "off duty, from not_on_duty",
  "off duty, from callback_option",
  "off duty, from other_language_option",
  "closed, from closed",
  "closed, from not_on_duty",
  "closed, from callback_option",
  "no opening and no options",
]

test "the random calls reach the rare cases, in every language" {
  var seen = Set<Text>()
  for seed in 0..2000 {
    compare_call(u32(seed), (before, event, after) => seen.extend(rare_cases(before, event, after)))
  }

  var expected = Set.of(expected_rare_cases)
  for language in Language.all {
    expected.add("a menu missing in {language}")
    expected.add("accepting {language}")
  }

  missing = expected.difference(seen).keys()
  unexpected = seen.difference(expected).keys()
  expect missing == []
  expect unexpected == []
}
