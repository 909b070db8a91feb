// Where one caller is in the call, and where each key takes them. keys.stet decides when a key has
// its turn, and whether it counts.

import ./language { Key, Language, Page, language_for, second_page_key }
import ./plan { MenuId, Phrase, Plan, QueueId, Recording }
import ./rules {
  Press, accepts_only_keyed_language, answers_after, can_have_callback, can_speak_offer,
  can_use_held_key, current_shortage, destination, follows_choices, has_fresh_offer,
  has_suitable_transfer, has_used_keys, held_past_prompt, holds_no_key_back, is_consistent,
  is_getting_person, is_hearing_offer, is_ignored, is_listening, is_offered_key, is_valid_key,
  is_where_answers_lead, keeps_progress, keeps_reports, keys_renewed_offer, language_page,
  makes_offer_again, obeys_held_keys, obeys_key, other_languages, overlooks_no_agent,
  owes_announcement, press_in, renews_offer, skips_no_spoken_menu, takes_in_order, took_up_offer,
  tracks_offer, tracks_prompt_key,
}

part keys

pub const person_key: Key = '0'
pub const language_key: Key = '*'
pub const repeat_key: Key = '#'

const wait_key: Key = '1'
const callback_key: Key = '2'
const other_language_key: Key = '3'

// The key that a caller chose in a menu. It's the same in every language.
pub data Answer { menu: MenuId, key: Key }

// An agent who is free. List one who has several languages or queues once for each pair of them.
pub data Agent { id: AgentId, queue: QueueId, language: Language }

// The server's own number for an agent.
pub type AgentId = Int

// A queue and a language that have an agent on duty, whether busy or free.
pub data Duty { queue: QueueId, language: Language }

pub type Destination =
  | agent(AgentId)
  // Book a callback, play this recording, and hang up.
  | callback(Recording)

pub data Handover {
  to: Destination,
  queue: QueueId,
  // The language to speak to the caller. It's none if they never chose one.
  language: Language?,
  answers: List<Answer>,
}

pub type Stage =
  | ringing
  | languages(Page)
  // This plays to its end, and keys are held until then.
  | notice
  | question
  // The menu isn't recorded in the caller's language, so they're offered a person or another one.
  | not_recorded
  // No suitable agent is free, and the caller is asked what to do.
  | offer
  // The caller is choosing another language to speak to an agent in.
  | other_languages(Page)
  // This comes before hold. Keys are held until it's over, but an agent doesn't wait for it.
  | announcement
  // The offer's keys still work here. A caller with no language has the languages' keys instead.
  | holding
  | transferred(Handover)

// Why no agent has taken the caller, going by who is on duty in the queue that they wait in.
pub type Shortage =
  // Somebody who speaks their language is.
  | busy
  // Only speakers of other languages are.
  | not_on_duty
  // Nobody is.
  | closed

// When a caller who has yet to hear the offer gets it. One who didn't ask for what comes next may
// still be keying their way through the menus, and those keys mustn't answer it. So it only comes
// at once after their own key, or at the music's end.
type FirstOffer = at_once | after_music

pub type Flow {
  pub readonly plan: Plan,
  pub readonly can_call_back: Bool,
  pub readonly stage: Stage = :ringing,
  // This is none until the caller has chosen one.
  pub readonly language: Language? = none,
  // A second language that the caller has agreed to speak to an agent. Prompts never use it.
  pub readonly accepted: Language? = none,
  // What was so when the latest offer was worked out.
  pub readonly shortage: Shortage = :busy,
  // The other languages of the latest offer. They can be chosen even if their agents have since
  // been taken, so that a key means what the caller was told.
  pub readonly offered: List<Language> = [],
  // Whether the offer has begun to play yet. A caller can't know ahead that nobody is free, so a
  // key that was pressed before then can't ask for a callback or another language.
  pub readonly was_offered: Bool = false,
  pub readonly menu: MenuId = 0,
  pub readonly answers: List<Answer> = [],
  // The caller's own queue, which the menus led to. It's none until they're done with the menus.
  pub readonly queue: QueueId? = none,
  // Whether they wait at the front desk instead. This is only worked out along with the offer.
  pub readonly is_covered: Bool = false,
  // The server's latest report.
  pub readonly free_agents: List<Agent> = [],
  // The server's latest roster. Until there's one, everyone is taken to be on duty.
  pub readonly roster: List<Duty>? = none,
  // Whether there has been a silence since the caller's last key.
  pub readonly was_silent: Bool = false,
  // Whether the caller is being told that their last key was invalid.
  pub readonly is_apologizing: Bool = false,
  // Whether their last key was a 9 that an apology dropped. Only `press` and `end_prompt` write it.
  pub readonly has_dropped_nine: Bool = false,
  // The key that began the prompt that's playing. It's none if no key did, or once the prompt ends.
  pub readonly prompt_key: Key? = none,
  // Keys that were pressed ahead and are still to be used, oldest first.
  pub readonly held_keys: List<HeldKey> = [],
  // The notices and announcements that have played to their end.
  pub readonly heard_in_full: Set<Recording> = Set(),
  // Every key that has been used. It takes no memory.
  pub readonly presses: ProofOnly<List<Press>> = proof_only([]),
}
  claim @menu < @plan.menus.size

pub fn Flow.new(plan: Plan, can_call_back: Bool) -> Flow { Flow { plan, can_call_back } }

// Each of the next few methods takes one event, as `press` in keys.stet does, and returns whether
// the caller moved, and so needs a new prompt.

pub fn Flow.answer(edit self) -> Bool {
  proved require is_consistent(self)
  claim is_consistent(self)
  claim if holds_no_key_back(old self) { holds_no_key_back(self) }

  if @stage is not :ringing { return false }
  @stage = :languages(:first)
  _ = @use_held_keys()
  true
}

pub fn Flow.finish_prompt(edit self) -> Bool {
  proved require is_consistent(self)
  claim is_consistent(self)
  claim if holds_no_key_back(old self) { holds_no_key_back(self) }
  claim if not result { @stage == old @stage and @prompt_key is none }
  claim if overlooks_no_agent(old self) { overlooks_no_agent(self) }
  claim if holds_no_key_back(old self) {
    tracks_offer(old self, self, makes_offer_again(old self, true, self))
  }

  was_apology = @is_apologizing
  @end_prompt()
  if was_apology {
    @ask_again(:after_music)
    return true
  }

  match @stage {
    :notice => {
      @note_heard(:notice(@menu))
      @enter_menu(@menu)
    }
    :announcement => {
      @note_heard(:announcement)
      @stage = :holding
    }
    :holding => {
      @seek_agent(:at_once)
      return true
    }
    else => return false
  }

  // A notice and the announcement share this call, since with one for each, `Call.handle` takes
  // longer to prove.
  _ = @use_held_keys()
  true
}

pub fn Flow.hear_silence(edit self) -> Bool {
  claim if is_consistent(old self) { is_consistent(self) }
  claim if holds_no_key_back(old self) { holds_no_key_back(self) }

  if not @expects_key() { return false }
  @end_prompt()

  // The first silence repeats the very same prompt, so that a slow key still means what it did.
  if @was_silent { @ask_for_person(:after_music) }
  @was_silent = true
  true
}

pub fn Flow.report_agents(edit self, agents: [Agent]) -> Bool {
  claim if is_consistent(old self) { is_consistent(self) }
  claim if holds_no_key_back(old self) { holds_no_key_back(self) }

  @free_agents = agents
  if not @is_waiting() or not @transfer_to_agent() { return false }
  @end_prompt()

  // Keys that were waiting for an announcement mustn't come back if the transfer fails.
  @held_keys.clear()
  true
}

pub fn Flow.report_roster(edit self, roster: [Duty]) -> Bool {
  claim identical(self, Flow { ..old self, roster: @roster })

  @roster = roster
  false
}

pub fn Flow.fail_transfer(edit self) -> Bool {
  claim if is_consistent(old self) { is_consistent(self) }
  claim if holds_no_key_back(old self) { holds_no_key_back(self) }

  :transferred(handover) = @stage else return false
  match handover.to {
    :agent(id) => @free_agents.retain(agent => agent.id != id)
    :callback(_) => @can_call_back = false
  }

  @seek_agent(:after_music)
  true
}

// Notes that the caller is about to hear their stage's prompt. Held keys can take them through
// stages whose prompts never play.
pub fn Flow.begin_prompt(edit self) {
  claim if is_consistent(old self) { is_consistent(self) }

  if @stage is :offer and not @is_apologizing { @was_offered = true }
}

// Whether the caller has been asked something, so that silence counts.
pub fn Flow.expects_key(self) -> Bool {
  not @is_apologizing
    and @stage is :languages(_) | :question | :not_recorded | :offer | :other_languages(_)
}

// Whether the caller should be given an agent as soon as there's one.
pub fn Flow.is_waiting(self) -> Bool {
  @stage is :offer | :other_languages(_) | :announcement | :holding
}

pub fn Flow.waiting_queue(self) -> QueueId? {
  if @is_covered { @plan.front_desk() } else { @queue }
}

// Whether the phrase is recorded in the caller's language.
pub fn Flow.can_say(self, phrase: Phrase) -> Bool {
  @language is some(language) and @plan.has(language, phrase)
}

// The phrase that the offer opens with, if it's recorded.
pub fn Flow.opening(self) -> Phrase {
  match @shortage {
    :busy => :all_busy
    :closed if @can_say(:closed) => :closed
    :closed | :not_on_duty => :not_on_duty
  }
}

// Only the offer for a busy language needs its opening.
fn Flow.can_offer_options(self) -> Bool { @shortage is not :busy or @can_say(:all_busy) }

pub fn Flow.offers_callback(self) -> Bool {
  @can_call_back
    and @can_offer_options()
    and @can_say(:callback_option)
    and @can_say(:callback_booked)
}

fn Flow.can_choose_callback(self) -> Bool { @was_offered and @offers_callback() }
fn Flow.can_choose_other_language(self) -> Bool { @was_offered and not @offered.is_empty() }

// Does what the key stands for. Returns false, and changes nothing, if it stands for nothing here.
fn Flow.choose(edit self, key: Key) -> Bool {
  proved require is_consistent(self)

  match key {
    flow.person_key => @ask_for_person(:at_once)
    flow.language_key => @stage = :languages(:first)
    flow.repeat_key => @ask_again(:at_once)
    else => return @choose_option(key)
  }

  true
}

fn Flow.choose_option(edit self, key: Key) -> Bool {
  proved require is_consistent(self)

  match @stage {
    :languages(page) => @choose_language(page, key)
    :question => @choose_answer(key)
    :holding if @language is none => @choose_language(:first, key)
    :offer | :holding => @choose_from_offer(key)
    :other_languages(page) => @accept_language(page, key)
    :ringing | :notice | :not_recorded | :announcement | :transferred(_) => false
  }
}

fn Flow.choose_language(edit self, page: Page, key: Key) -> Bool {
  if key == second_page_key {
    @stage = :languages(:second)
    return true
  }

  @language = @keyed_language(page, key) else return false
  @accepted = none
  if @queue is none { @enter_menu(@menu) } else { @seek_agent(:at_once) }
  true
}

fn Flow.choose_answer(edit self, key: Key) -> Bool {
  target = @plan.menus[@menu].target_for(key) else return false
  @answers.push(Answer { menu: @menu, key })
  match target {
    :menu(next) => {
      // Going back to a menu withdraws its answer, and those that followed from it.
      if @answers.find_where(answer => answer.menu == next) is some(at) { @answers.truncate(at) }
      @enter_menu(next)
    }
    :queue(queue) => @enter_queue(queue, :at_once)
  }

  true
}

fn Flow.choose_from_offer(edit self, key: Key) -> Bool {
  proved require @queue is not none

  match key {
    flow.wait_key => @enter_hold()
    flow.callback_key if @can_choose_callback() => {
      language = @language else never
      queue = @queue else never
      @transfer(:callback(Recording { language, phrase: :callback_booked }), queue, language)
    }
    flow.other_language_key if @can_choose_other_language() => @stage = :other_languages(:first)
    else => return false
  }

  true
}

fn Flow.accept_language(edit self, page: Page, key: Key) -> Bool {
  if key == second_page_key and @offered.any(language => language.page is :second) {
    @stage = :other_languages(:second)
    return true
  }

  language = @keyed_language(page, key) else return false
  if not @offered.has(language) { return false }
  @accepted = language
  if not @transfer_to_agent() { @enter_hold() }
  true
}

fn Flow.ask_again(edit self, first_offer: FirstOffer) {
  match @stage {
    :languages(_) => @stage = :languages(:first)
    :other_languages(_) => @stage = :other_languages(:first)
    :offer | :holding => @seek_agent(first_offer)
    :ringing | :notice | :question | :not_recorded | :announcement | :transferred(_) => {}
  }
}

fn Flow.ask_for_person(edit self, first_offer: FirstOffer) {
  if @is_waiting() {
    @enter_hold()
  } else {
    @enter_queue(@queue else @plan.menus[@menu].person_queue, first_offer)
  }
}

fn Flow.enter_menu(edit self, menu: MenuId) {
  proved require menu < @plan.menus.size

  @menu = menu
  owes_notice = @plan.menus[menu].has_notice and not @has_heard(:notice(menu))
  if owes_notice and @can_say(:notice(menu)) {
    @stage = :notice
  } else if not owes_notice and @can_say(:question(menu)) {
    @stage = :question
  } else if @can_say(:not_recorded) {
    @stage = :not_recorded
  } else {
    @ask_for_person(:after_music)
  }
}

fn Flow.enter_hold(edit self) {
  owes_announcement = @can_say(:announcement) and not @has_heard(:announcement)
  @stage = if owes_announcement { :announcement } else { :holding }
}

fn Flow.note_heard(edit self, phrase: Phrase) {
  proved require @language is not none

  language = @language else never
  @heard_in_full.add(Recording { language, phrase })
}

fn Flow.has_heard(self, phrase: Phrase) -> Bool {
  language = @language else return false
  @heard_in_full.has(Recording { language, phrase })
}

fn Flow.enter_queue(edit self, queue: QueueId, first_offer: FirstOffer) {
  @queue = queue
  @seek_agent(first_offer)
}

// Works out the cover and the offer, and takes the caller to an agent, the offer or hold.
fn Flow.seek_agent(edit self, first_offer: FirstOffer) {
  claim @stage is :offer | :announcement | :holding or destination(self) is some(:agent(_))
  claim has_fresh_offer(self) and overlooks_no_agent(self) and has_suitable_transfer(self)
  claim @is_apologizing == old @is_apologizing
  claim @prompt_key == if @is_waiting() { old @prompt_key } else { none }
  claim if @is_waiting() { can_speak_offer(self) }
  claim if @stage is :offer { @was_offered or first_offer is :at_once }
  claim if @stage is :announcement | :holding {
    owes_announcement(self) == (@stage is :announcement)
  }

  @is_covered = not @is_on_duty(@queue, none) and @is_on_duty(@plan.front_desk(), none)
  if @transfer_to_agent() { return }
  @shortage = @find_shortage()
  @offered = @languages_to_offer()
  has_offer = @can_say(@opening()) or @offers_callback() or not @offered.is_empty()
  may_offer = @was_offered or first_offer is :at_once
  if has_offer and may_offer { @stage = :offer } else { @enter_hold() }
}

fn Flow.find_shortage(self) -> Shortage {
  claim result == current_shortage(self)

  if @is_on_duty(@waiting_queue(), @language) { return :busy }
  if @is_on_duty(@waiting_queue(), none) { :not_on_duty } else { :closed }
}

fn Flow.languages_to_offer(self) -> List<Language> {
  proved require @shortage == current_shortage(self)
  claim result == other_languages(self)

  if not @can_offer_options() or not @can_say(:other_language_option) { return [] }
  queue = @waiting_queue()
  match @shortage {
    :busy => Language.all.filter(language => @free_agent_in(queue, language) is not none)
    :not_on_duty => Language.all.filter(language => @is_on_duty(queue, language))
    :closed => []
  }
}

// Returns false if no suitable agent is free.
fn Flow.transfer_to_agent(edit self) -> Bool {
  if @free_agent(@language) is some(agent) {
    @transfer(:agent(agent.id), agent.queue, @language)
    return true
  }

  accepted = @accepted else return false
  agent = @free_agent(accepted) else return false
  @transfer(:agent(agent.id), agent.queue, accepted)
  true
}

fn Flow.transfer(edit self, to: Destination, queue: QueueId, language: Language?) {
  @prompt_key = none
  @stage = :transferred(Handover { to, queue, language, answers: @answers })
}

// Finds an agent to take the caller in this language, from their own queue if it has one.
fn Flow.free_agent(self, language: Language?) -> Agent? {
  if @free_agent_in(@queue, language) is some(agent) { return agent }
  if @is_covered { @free_agent_in(@plan.front_desk(), language) } else { none }
}

// Finds the first agent in the queue who speaks the language. With no language, any will do.
fn Flow.free_agent_in(self, queue: QueueId?, language: Language?) -> Agent? {
  @free_agents.first_where(agent => {
    queue == agent.queue and (language is none or language == agent.language)
  })
}

// Whether the queue has somebody on duty who speaks the language. With no language, any will do.
fn Flow.is_on_duty(self, queue: QueueId?, language: Language?) -> Bool {
  roster = @roster else return true
  roster.any(duty => queue == duty.queue and (language is none or language == duty.language))
    or @free_agent_in(queue, language) is not none
}
