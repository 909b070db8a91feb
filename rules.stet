// The terms that the claims use. Nothing here runs, and none of it calls the flow's own helpers, so
// that a slip in one of those can't change the rule too. The top of keys.stet explains the words
// for what becomes of a key, and promises.stet puts these terms together for each rule.

import ./flow { Agent, Answer, Destination, Duty, Flow, Handover, HeldKey, Shortage, Stage }
import ./language { Key, Language, Page, language_for }
import ./plan { MenuId, Phrase, Plan, QueueId, Recording, Target }
import ./prompt { Sound }

// --- Where the caller is -------------------------------------------------------------------------

// The caller is only ever at a stage that can be spoken to them.
pub spec fn is_consistent(flow: Flow) -> Bool {
  follows_offer(flow) and (flow.queue is not none or not flow.is_covered) and match flow.stage {
    :ringing => flow.queue is none and not flow.is_apologizing
    :languages(_) => true
    :notice =>
      flow.queue is none and owes_notice(flow) and can_hear_menu(flow) and not flow.is_apologizing
    :question => flow.queue is none and not owes_notice(flow) and can_hear_menu(flow)
    :not_recorded =>
      flow.queue is none and not can_hear_menu(flow) and is_recorded(flow, :not_recorded)
    :offer => flow.queue is not none and can_speak_offer(flow)
    :announcement => flow.queue is not none
      and can_speak_offer(flow)
      and owes_announcement(flow)
      and not flow.is_apologizing
    :holding => flow.queue is not none and can_speak_offer(flow) and not owes_announcement(flow)
    :other_languages(page) => flow.was_offered
      and can_explain_other_languages(flow)
      and any language in flow.offered { is_on_page(language, page) }
    :transferred(_) => flow.queue is not none and not flow.is_apologizing
  }
}

// Whether the caller has been asked to press a key.
pub spec fn is_in_menu(flow: Flow) -> Bool {
  flow.stage is not :ringing | :notice | :announcement | :holding | :transferred(_)
    and not flow.is_apologizing
}

// Whether a key would be used at once.
pub spec fn is_listening(flow: Flow) -> Bool {
  is_in_menu(flow) or (flow.stage is :holding and not flow.is_apologizing)
}

// Whether the caller is in the offer, the announcement or hold.
pub spec fn awaits_agent(flow: Flow) -> Bool {
  flow.stage is :offer | :other_languages(_) | :announcement | :holding
}

// The caller is being put through to an agent, or is waiting for one.
pub spec fn is_getting_person(flow: Flow) -> Bool {
  not flow.is_apologizing and match flow.stage {
    :offer | :announcement | :holding => true
    :transferred(handover) => handover.to is :agent(_)
    else => false
  }
}

// Where the caller is being transferred to, if anywhere.
pub spec fn destination(flow: Flow) -> Destination? {
  if flow.stage is :transferred(handover) { handover.to } else { none }
}

// --- Recordings and prompts ----------------------------------------------------------------------

spec fn is_recorded(flow: Flow, phrase: Phrase) -> Bool {
  flow.language is some(language) and flow.plan.has(language, phrase)
}

spec fn says(flow: Flow, sounds: [Sound], phrase: Phrase) -> Bool {
  flow.language is some(language) and sounds.has(:speech(Recording { language, phrase }))
}

// There's something to hear, and the server has every recording in it.
pub spec fn is_playable(flow: Flow, sounds: [Sound]) -> Bool {
  sounds.size > 0 and every sound in sounds {
    if sound is :speech(recording) { flow.plan.has(recording.language, recording.phrase) }
  }
}

// The caller is told what their next key will answer, and the offer names just the options they
// have.
pub spec fn explains_stage(flow: Flow, sounds: [Sound]) -> Bool {
  if flow.is_apologizing { return sounds.has(:tone) }

  match flow.stage {
    :notice => says(flow, sounds, :notice(flow.menu))
    :question => says(flow, sounds, :question(flow.menu))
    :not_recorded => says(flow, sounds, :not_recorded)
    :offer => says(flow, sounds, :callback_option) == can_have_callback(flow)
      and says(flow, sounds, :other_language_option) != flow.offered.is_empty()
    :announcement => sounds.size == 1 and says(flow, sounds, :announcement)
    :holding => sounds.has(:music)
    :ringing | :languages(_) | :other_languages(_) | :transferred(_) => true
  }
}

// --- Notices and the announcement ----------------------------------------------------------------

// Whether the caller has yet to hear their menu's notice, in their language.
spec fn owes_notice(flow: Flow) -> Bool {
  language = flow.language else return false
  flow.menu < flow.plan.menus.size
    and flow.plan.menus[flow.menu].has_notice
    and not flow.heard_in_full.has(Recording { language, phrase: :notice(flow.menu) })
}

// Whether the announcement is recorded in the caller's language, and they have yet to hear it all.
pub spec fn owes_announcement(flow: Flow) -> Bool {
  language = flow.language else return false
  is_recorded(flow, :announcement)
    and not flow.heard_in_full.has(Recording { language, phrase: :announcement })
}

// There's no music while the announcement is owed, and it's only played while it is.
pub spec fn plays_announcement_once(flow: Flow, sounds: [Sound]) -> Bool {
  if owes_announcement(flow) {
    not sounds.has(:music)
  } else {
    not says(flow, sounds, :announcement)
  }
}

// --- What a key stands for -----------------------------------------------------------------------

// Whether the key stands for something where the caller is.
pub spec fn is_valid_key(flow: Flow, key: Key) -> Bool {
  if is_refused_after_dropped_nine(flow, key) { return false }
  key is '0' | '*' | '#' or match flow.stage {
    :languages(page) => key == '9' or language_for(page, key) is not none
    :question => flow.menu < flow.plan.menus.size
      and flow.plan.menus[flow.menu].choices.any(choice => choice.key == key)
    :holding if flow.language is none => key is '1'..='9'
    :offer | :holding => key == '1'
      or (key == '2' and flow.was_offered and can_have_callback(flow))
      or (key == '3' and flow.was_offered and not flow.offered.is_empty())
    :other_languages(_) if key == '9' => flow.offered.any(language => language.page is :second)
    :other_languages(page) =>
      language_for(page, key) is some(language) and flow.offered.has(language)
    :ringing | :notice | :not_recorded | :announcement | :transferred(_) => false
  }
}

// Whether the caller is in a list of languages, and this could be the second key of one whose 9 was
// dropped.
spec fn is_refused_after_dropped_nine(flow: Flow, key: Key) -> Bool {
  flow.has_dropped_nine
    and key is '1'..='3'
    and (language_page(flow) is not none or flow.stage is :other_languages(_))
}

// Whether the key stands for a callback, the list of other languages or one of those languages.
pub spec fn is_offered_key(flow: Flow, key: Key) -> Bool {
  is_valid_key(flow, key) and match flow.stage {
    :offer | :holding => flow.language is not none and key is '2' | '3'
    :other_languages(_) => key is '1'..='8'
    else => false
  }
}

// --- The keys that were used ---------------------------------------------------------------------

// A key that was used, and what the caller was choosing from at the time.
pub data Press {
  stage: Stage,
  language_page: Page?,
  menu: MenuId,
  offered: List<Language>,
  key: Key,
  is_valid: Bool,
  takes_up_offer: Bool,
}

pub spec fn press_in(flow: Flow, key: Key) -> Press {
  Press {
    stage: flow.stage,
    language_page: language_page(flow),
    menu: flow.menu,
    offered: flow.offered,
    key,
    is_valid: is_valid_key(flow, key),
    takes_up_offer: is_offered_key(flow, key),
  }
}

pub spec fn count_used_keys(before: Flow, after: Flow) -> Int {
  after.presses.size - before.presses.size
}

// The last key that an event used, which began whatever prompt came of it.
pub spec fn last_key_used(before: Flow, after: Flow) -> Key? {
  if after.presses.size > before.presses.size { after.presses.last()?.key } else { none }
}

// Where an event itself took the caller, before any key was used.
pub spec fn stage_before_keys(before: Flow, after: Flow) -> Stage {
  after.presses.get(before.presses.size)?.stage else after.stage
}

// Just these keys were used, once each and in order.
pub spec fn has_used_keys(before: Flow, keys: [HeldKey], after: Flow) -> Bool {
  after.presses.map(press => press.key)
    == before.presses.map(press => press.key) + keys.map(held => held.key)
}

// A key is only held while the line rings, or a notice or the announcement plays.
pub spec fn holds_no_key_back(flow: Flow) -> Bool {
  flow.held_keys.is_empty() or flow.stage is :ringing | :notice | :announcement
}

// The first few of `keys` were used, once each and in order, with no gap that could join two which
// were never pressed together. The rest are still held, unless an invalid choice, a transfer or an
// ignored key has cleared them.
pub spec fn takes_in_order(before: Flow, keys: [HeldKey], after: Flow) -> Bool {
  count = count_used_keys(before, after)
  if not (0 <= count <= keys.size) { return false }

  is_cleared = after.is_apologizing
    or after.stage is :transferred(_)
    or (count < keys.size and is_ignored(after, keys[count]))
  has_used_keys(before, keys[..count], after)
    and if is_cleared { after.held_keys.is_empty() } else { after.held_keys == keys[count..] }
}

// If several keys were used at once, only the last can have been invalid, and then it's apologized
// for.
pub spec fn stops_at_invalid_key(before: Flow, after: Flow) -> Bool {
  every at in before.presses.size..after.presses.size {
    after.presses[at].is_valid == (at < after.presses.size - 1 or not after.is_apologizing)
  }
}

// --- Doubled keys --------------------------------------------------------------------------------

// Whether the key was pressed before the end of a prompt that the same key began.
spec fn is_doubled(flow: Flow, held: HeldKey) -> Bool {
  held.was_doubled or flow.prompt_key == held.key
}

pub spec fn is_ignored(flow: Flow, held: HeldKey) -> Bool {
  is_doubled(flow, held) and is_offered_key(flow, held.key)
}

// A new prompt is put down to the last key that led to it, if any did.
pub spec fn tracks_prompt_key(before: Flow, after: Flow) -> Bool {
  after.prompt_key
    == if after.stage is :transferred(_) { none } else { last_key_used(before, after) }
}

// The held keys as they are once the prompt ends. Any that's doubled stays so.
pub spec fn held_past_prompt(flow: Flow) -> [HeldKey] {
  flow.held_keys.map(held => HeldKey { key: held.key, was_doubled: is_doubled(flow, held) })
}

// Of the `keys` that were used, none that took up the offer was doubled by an announcement that it
// waited for, or by the key just before it.
pub spec fn uses_no_doubled_key(before: Flow, keys: [HeldKey], after: Flow) -> Bool {
  every at, held in keys {
    if after.presses.get(before.presses.size + at) is some(press) and press.takes_up_offer {
      not held.was_doubled and (at == 0 or keys[at - 1].key != held.key)
    }
  }
}

// --- Languages -----------------------------------------------------------------------------------

// The page of the list of all languages that the caller is choosing from, if they are. On hold with
// no language, it's the first.
pub spec fn language_page(flow: Flow) -> Page? {
  match flow.stage {
    :languages(page) => page
    :holding if flow.language is none => Page.first
    else => none
  }
}

// The first page announces every language, and the second just those that take a 9 first.
pub spec fn is_on_page(language: Language, page: Page) -> Bool {
  page is :first or language.page is :second
}

// Whether the language is in the list that the caller is choosing from.
pub spec fn is_listed(flow: Flow, language: Language) -> Bool {
  not flow.is_apologizing and match flow.stage {
    :languages(page) => is_on_page(language, page)
    :other_languages(page) => flow.offered.has(language) and is_on_page(language, page)
    :holding => flow.language is none
    else => false
  }
}

pub spec fn announces_listed_languages(flow: Flow, sounds: [Sound]) -> Bool {
  every language: Language {
    sounds.has(:speech(Recording { language, phrase: :language_option }))
      == is_listed(flow, language)
  }
}

// All speech is in the caller's language, apart from a list of languages.
pub spec fn is_in_own_language(flow: Flow, sounds: [Sound]) -> Bool {
  every sound in sounds {
    if sound is :speech(recording) {
      flow.language == recording.language
        or (recording.phrase is :language_option
          and (language_page(flow) is not none or flow.stage is :other_languages(_)))
    }
  }
}

// The language whose key this was in the list of all languages, unless it was refused.
spec fn language_chosen_by(press: Press) -> Language? {
  page = press.language_page else return none
  if press.is_valid { language_for(page, press.key) } else { none }
}

// The language that the caller last chose.
spec fn chosen_language(presses: [Press]) -> Language? {
  press = presses.last() else return none
  if language_chosen_by(press) is some(language) { return language }
  chosen_language(presses[..presses.size - 1])
}

// The language whose key they last pressed in the list of other languages, if they haven't chosen a
// language since. A key that was refused doesn't count.
spec fn accepted_language(presses: [Press]) -> Language? {
  press = presses.last() else return none
  if language_chosen_by(press) is not none { return none }
  if press.stage is :other_languages(page)
      and press.is_valid
      and language_for(page, press.key) is some(language)
      and press.offered.has(language) {
    return language
  }

  accepted_language(presses[..presses.size - 1])
}

pub spec fn follows_choices(flow: Flow) -> Bool {
  flow.language == chosen_language(flow.presses)
    and flow.accepted == accepted_language(flow.presses)
}

// --- Menus and answers ---------------------------------------------------------------------------

// Whether the next part of the caller's menu is recorded in their language. Keep the two calls of
// `is_recorded` apart: with an `if` in the argument of one, the proofs about keys reach their
// limit.
spec fn can_hear_menu(flow: Flow) -> Bool {
  if owes_notice(flow) { return is_recorded(flow, :notice(flow.menu)) }
  is_recorded(flow, :question(flow.menu))
}

// If the caller has just left the menus, they've answered the last one, or else nothing of it can
// be spoken to them, and the offer doesn't take its place.
pub spec fn skips_no_spoken_menu(before: Flow, after: Flow) -> Bool {
  if before.queue is not none or after.queue is none { return true }
  reached(after.plan, after.answers, after.answers.size) is some(:queue(_))
    or not (can_hear_menu(after) or is_recorded(after, :not_recorded) or is_hearing_offer(after))
}

// Where an answer leads. It's none if the menu has no such choice.
spec fn target_of(plan: Plan, answer: Answer) -> Target? {
  if answer.menu < plan.menus.size { plan.menus[answer.menu].target_for(answer.key) } else { none }
}

// A choice in one of the plan's menus adds an answer. Going back to a menu withdraws its answer and
// the later ones, and keeps those from before it.
pub spec fn answers_after(plan: Plan, earlier: [Answer], press: Press) -> [Answer] {
  if press.stage is not :question { return earlier }

  latest = Answer { menu: press.menu, key: press.key }
  target = target_of(plan, latest) else return earlier
  answers = earlier + [latest]
  if target is :menu(next) and answers.find_where(answer => answer.menu == next) is some(at) {
    return answers[..at]
  }

  answers
}

spec fn given_answers(plan: Plan, presses: [Press]) -> [Answer] {
  press = presses.last() else return []
  answers_after(plan, given_answers(plan, presses[..presses.size - 1]), press)
}

pub spec fn keeps_answers(flow: Flow) -> Bool {
  flow.answers == given_answers(flow.plan, flow.presses)
}

// Where the first `count` answers lead.
spec fn reached(plan: Plan, answers: [Answer], count: Int) -> Target? {
  if 0 < count <= answers.size { target_of(plan, answers[count - 1]) } else { Target.menu(0) }
}

// An agent can follow the answers from menu 0, with no menu left out or answered twice.
spec fn is_route(plan: Plan, answers: [Answer]) -> Bool {
  answers.all_distinct(answer => answer.menu)
    and every at in 0..answers.size { reached(plan, answers, at) == Target.menu(answers[at].menu) }
}

// The caller is where their answers lead: in that queue, or else at a menu that they haven't
// answered, or in its queue for a person.
pub spec fn is_where_answers_lead(flow: Flow) -> Bool {
  is_route(flow.plan, flow.answers) and match reached(flow.plan, flow.answers, flow.answers.size) {
    some(:queue(queue)) => flow.queue == queue
    some(:menu(menu)) => flow.menu == menu
      and flow.answers.all(answer => answer.menu != menu)
      and (flow.queue is none or flow.queue == flow.plan.menus[flow.menu].person_queue)
    none => false
  }
}

// The caller has the same answers and the same menu, and hasn't lost their queue.
pub spec fn keeps_progress(before: Flow, after: Flow) -> Bool {
  after.answers == before.answers
    and after.menu == before.menu
    and (before.queue is none or after.queue == before.queue)
}

// --- The roster and cover ------------------------------------------------------------------------

spec fn front_desk(flow: Flow) -> QueueId? { flow.plan.menus.first()?.person_queue }

pub spec fn queue_waited_in(flow: Flow) -> QueueId? {
  if flow.is_covered { front_desk(flow) } else { flow.queue }
}

// Whether this is the caller's own queue, or the front desk while it covers them.
spec fn serves_caller(flow: Flow, queue: QueueId) -> Bool {
  flow.queue == queue or (flow.is_covered and front_desk(flow) == queue)
}

// Whether the pair is in the roster, or is a free agent's.
spec fn has_on_duty(flow: Flow, queue: QueueId?, language: Language?) -> Bool {
  (flow.roster is some(roster)
      and roster.any(duty => queue == duty.queue and language == duty.language))
    or flow.free_agents.any(agent => queue == agent.queue and language == agent.language)
}

spec fn has_anyone_on_duty(flow: Flow, queue: QueueId?) -> Bool {
  (flow.roster is some(roster) and roster.any(duty => queue == duty.queue))
    or flow.free_agents.any(agent => queue == agent.queue)
}

spec fn needs_cover(flow: Flow) -> Bool {
  flow.roster is not none
    and not has_anyone_on_duty(flow, flow.queue)
    and has_anyone_on_duty(flow, front_desk(flow))
}

// --- Agents and transfers ------------------------------------------------------------------------

spec fn lacks_own_agent(flow: Flow) -> Bool {
  every agent in flow.free_agents {
    not serves_caller(flow, agent.queue) or flow.language != agent.language
  }
}

// The front desk only takes a caller whom it covers, and only if their own queue has nobody free in
// that language. It never gets their callback.
spec fn is_for_right_queue(flow: Flow, handover: Handover) -> Bool {
  if flow.queue == handover.queue { return true }
  serves_caller(flow, handover.queue)
    and handover.to is :agent(_)
    and every agent in flow.free_agents {
      flow.queue != agent.queue
        or (handover.language is not none and handover.language != agent.language)
    }
}

// The handover has the caller's answers, and is in the language that they chose, or failing that in
// the one that they accepted. Its agent is free in its queue, and speaks that language.
pub spec fn suits_caller(flow: Flow, handover: Handover) -> Bool {
  is_for_right_queue(flow, handover) and handover.answers == flow.answers and match handover.to {
    :agent(id) => (handover.language == flow.language
        or (handover.language is not none
          and handover.language == flow.accepted
          and lacks_own_agent(flow)))
      and any agent in flow.free_agents {
        agent.id == id
          and agent.queue == handover.queue
          and (handover.language is none or handover.language == agent.language)
      }
    :callback(goodbye) => flow.can_call_back
      and handover.language == flow.language
      and flow.language == goodbye.language
      and goodbye.phrase is :callback_booked
      and is_recorded(flow, goodbye.phrase)
  }
}

pub spec fn has_suitable_transfer(flow: Flow) -> Bool {
  if flow.stage is :transferred(handover) { suits_caller(flow, handover) } else { true }
}

// If the caller is waiting, no free agent of a queue that serves them could talk to them.
pub spec fn overlooks_no_agent(flow: Flow) -> Bool {
  not awaits_agent(flow) or every agent in flow.free_agents {
    not serves_caller(flow, agent.queue)
      or (flow.language is not none
        and flow.language != agent.language
        and flow.accepted != agent.language)
  }
}

// --- The offer: what it says ---------------------------------------------------------------------

// Whether the offer itself is the prompt, and not an apology in it.
pub spec fn is_hearing_offer(flow: Flow) -> Bool {
  flow.stage is :offer and not flow.is_apologizing
}

// Whether any part of the offer is among these sounds.
pub spec fn has_offer(sounds: [Sound]) -> Bool {
  any sound in sounds {
    sound is :speech(recording)
      and recording.phrase is :all_busy | :not_on_duty | :closed | :callback_option
        | :other_language_option
  }
}

// Any other languages can be explained, and an offer that's made has an opening or an option.
pub spec fn can_speak_offer(flow: Flow) -> Bool {
  if not flow.offered.is_empty() { return can_explain_other_languages(flow) }
  flow.stage is not :offer or opening_of(flow) is not none or can_have_callback(flow)
}

// The shortage by the latest reports. Anyone on duty will do for a caller with no language.
pub spec fn current_shortage(flow: Flow) -> Shortage {
  queue = queue_waited_in(flow)
  if flow.roster is none { return :busy }
  if not has_anyone_on_duty(flow, queue) { return :closed }
  if flow.language is none or has_on_duty(flow, queue, flow.language) {
    :busy
  } else {
    :not_on_duty
  }
}

// The recording that the offer opens with, if there's one.
spec fn opening_of(flow: Flow) -> Phrase? {
  if flow.shortage is :closed and is_recorded(flow, :closed) { return Phrase.closed }
  phrase: Phrase = if flow.shortage is :busy { :all_busy } else { :not_on_duty }
  if is_recorded(flow, phrase) { phrase } else { none }
}

// Only the offer has an opening, and it's just the one for the shortage that was found.
pub spec fn has_right_opening(flow: Flow, sounds: [Sound]) -> Bool {
  opening = if is_hearing_offer(flow) { opening_of(flow) } else { none }
  says(flow, sounds, :all_busy) == (opening is some(:all_busy))
    and says(flow, sounds, :not_on_duty) == (opening is some(:not_on_duty))
    and says(flow, sounds, :closed) == (opening is some(:closed))
}

// What the caller is told about the staff is so, by the latest reports. With no roster, "busy" only
// means that nobody is free.
pub spec fn tells_truth(flow: Flow, sounds: [Sound]) -> Bool {
  has_speaker = flow.roster is none
    or has_on_duty(flow, flow.queue, flow.language)
    or has_on_duty(flow, queue_waited_in(flow), flow.language)
  is_open = flow.roster is none
    or has_anyone_on_duty(flow, flow.queue)
    or has_anyone_on_duty(flow, front_desk(flow))

  (not says(flow, sounds, :all_busy) or (has_speaker and lacks_own_agent(flow)))
    and not (says(flow, sounds, :not_on_duty) and has_speaker)
    and not (says(flow, sounds, :closed) and is_open)
}

spec fn can_have_options(flow: Flow) -> Bool {
  flow.shortage is :not_on_duty | :closed or is_recorded(flow, :all_busy)
}

pub spec fn can_have_callback(flow: Flow) -> Bool {
  flow.can_call_back
    and can_have_options(flow)
    and is_recorded(flow, :callback_option)
    and is_recorded(flow, :callback_booked)
}

spec fn can_explain_other_languages(flow: Flow) -> Bool {
  can_have_options(flow) and is_recorded(flow, :other_language_option)
}

// The offer has just the languages of the free agents where the caller waits, or all those on duty
// there if their own isn't. It has none if that option can't be explained to them.
pub spec fn other_languages(flow: Flow) -> [Language] {
  if not can_explain_other_languages(flow) { return [] }

  queue = queue_waited_in(flow)
  match flow.shortage {
    :busy => staffed_languages(flow.free_agents, queue)
    :not_on_duty if flow.roster is some(roster) =>
      on_duty_languages(roster, flow.free_agents, queue)
    :not_on_duty | :closed => []
  }
}

// The languages that these agents speak in this queue.
spec fn staffed_languages(agents: [Agent], queue: QueueId?) -> [Language] {
  Language.all.filter(language => any agent in agents {
    queue == agent.queue and agent.language == language
  })
}

// The languages that this roster or these agents have in this queue.
spec fn on_duty_languages(roster: [Duty], agents: [Agent], queue: QueueId?) -> [Language] {
  Language.all.filter(language => {
    roster.any(duty => queue == duty.queue and duty.language == language)
      or agents.any(agent => queue == agent.queue and agent.language == language)
  })
}

// --- The offer: when it's worked out -------------------------------------------------------------

// The cover and the offer are what the latest reports call for.
pub spec fn has_fresh_offer(flow: Flow) -> Bool {
  (flow.queue is none or flow.is_covered == needs_cover(flow))
    and (not awaits_agent(flow)
      or (flow.shortage == current_shortage(flow) and flow.offered == other_languages(flow)))
}

// The cover and the offer are worked out when the caller joins a queue or comes back to it, and
// whenever the offer is made again. In between they stay as the caller was told.
pub spec fn tracks_offer(before: Flow, after: Flow, is_made_again: Bool) -> Bool {
  has_come_back =
    not awaits_agent(before) and (awaits_agent(after) or destination(after) != destination(before))
  if is_made_again or has_come_back or after.queue != before.queue { return has_fresh_offer(after) }

  after.is_covered == before.is_covered
    and (not awaits_agent(after)
      or (after.shortage == before.shortage and after.offered == before.offered))
}

// For a caller who is already waiting, the offer is worked out again when a key asks for it, or
// after music or an apology, even if hold follows. The announcement's end only does so by the keys
// that waited for it.
pub spec fn makes_offer_again(before: Flow, is_prompt_over: Bool, after: Flow) -> Bool {
  match before.stage {
    :offer | :holding =>
      keys_renewed_offer(before, after) or (is_prompt_over and not is_hearing_offer(before))
    :announcement => is_prompt_over and keys_renewed_offer(before, after)
    else => false
  }
}

pub spec fn keys_renewed_offer(before: Flow, after: Flow) -> Bool {
  any at in before.presses.size..after.presses.size { renews_offer(after.presses[at]) }
}

// Whether the key has the offer worked out again: # in the offer or on hold, or a key that leaves
// the list of all languages.
pub spec fn renews_offer(press: Press) -> Bool {
  (press.stage is :offer | :holding and press.key == '#')
    or (press.stage is :languages(_) and press.key == '0')
    or language_chosen_by(press) is not none
}

// --- The offer: taking it up ---------------------------------------------------------------------

// The offer comes after the menus, and before any callback or other language.
spec fn follows_offer(flow: Flow) -> Bool {
  if flow.was_offered { return flow.queue is not none }
  flow.accepted is none and destination(flow) is not some(:callback(_))
}

// Whether the caller has just booked a callback, opened the list of other languages or accepted a
// language from it.
pub spec fn took_up_offer(before: Flow, after: Flow) -> Bool {
  (destination(after) is some(:callback(_)) and destination(before) is none)
    or (after.stage is :other_languages(_) and before.stage is not :other_languages(_))
    or (after.accepted is not none and after.accepted != before.accepted)
}

// A callback hangs up on the caller, so their last key has to have asked for it.
pub spec fn asked_for_any_callback(flow: Flow) -> Bool {
  destination(flow) is not some(:callback(_))
    or (flow.presses.last() is some(press)
      and press.stage is :offer | :holding
      and press.key == '2')
}

// If the caller has just accepted a language, it was in their list, and this is its key.
pub spec fn accepts_only_keyed_language(before: Flow, key: Key, after: Flow) -> Bool {
  language = after.accepted else return true
  before.accepted == language
    or (key == language.key and before.stage is :other_languages(_) and is_listed(before, language))
}

// A callback or another language was asked for by a held key that no announcement had doubled.
spec fn has_held_consent(before: Flow, after: Flow) -> Bool {
  if destination(after) is some(:callback(_)) and not before.held_keys.has(HeldKey { key: '2' }) {
    return false
  }

  language = after.accepted else return true
  before.accepted == language or before.held_keys.has(HeldKey { key: language.key })
}

// --- What keys.stet promises to the rest of the proof --------------------------------------------

// Just this key was used, and it did what it stands for.
pub spec fn obeys_key(before: Flow, key: Key, after: Flow) -> Bool {
  after.presses == before.presses + [press_in(before, key)]
    and after.is_apologizing != is_valid_key(before, key)
    and (is_offered_key(before, key) or not took_up_offer(before, after))
    and accepts_only_keyed_language(before, key, after)
    and tracks_offer(before, after, makes_offer_again(before, false, after))
    and (key != '9' or language_page(before) is none or after.stage is :languages(:second))
    and (key != '0' or is_getting_person(after))
    and (key == '0' or skips_no_spoken_menu(before, after))
    and ((key != '*' and before.stage is :question) or keeps_progress(before, after))
}

pub spec fn can_use_held_key(flow: Flow) -> Bool {
  is_listening(flow) and flow.held_keys is [first, ..] and not is_ignored(flow, first)
}

// All that's known once one or more of the held keys have been used, however many that is.
pub spec fn obeys_held_keys(before: Flow, after: Flow) -> Bool {
  // The first key was used where the caller was, and the last began their prompt.
  can_use_held_key(before)
    and after.presses.size > before.presses.size
    and stage_before_keys(before, after) == before.stage
    and tracks_prompt_key(before, after)
    and after.stage is not :ringing
    and not after.was_silent
    // Each key was one that could be used.
    and stops_at_invalid_key(before, after)
    and uses_no_doubled_key(before, before.held_keys, after)
    and (before.held_keys is not [only] or obeys_key(before, only.key, after))
    // The caller is somewhere that the rules allow.
    and is_consistent(after)
    and keeps_reports(before, after)
    and keeps_rules(before, after)
    and has_suitable_transfer(after)
    and asked_for_any_callback(after)
    and has_held_consent(before, after)
    // The offer was worked out again when it should have been.
    and (before.stage is not :holding
      or (after.queue == before.queue
        and tracks_offer(before, after, keys_renewed_offer(before, after))))
    and (not is_hearing_offer(after) or has_fresh_offer(after))
}

// No key changes the plan, what the server has reported, or what the caller has heard.
pub spec fn keeps_reports(before: Flow, after: Flow) -> Bool {
  identical(after.plan, before.plan)
    and after.free_agents == before.free_agents
    and after.roster == before.roster
    and after.can_call_back == before.can_call_back
    and after.was_offered == before.was_offered
    and identical(after.heard_in_full, before.heard_in_full)
}

// Each of these rules still holds, if it did before.
spec fn keeps_rules(before: Flow, after: Flow) -> Bool {
  (not follows_choices(before) or follows_choices(after))
    and (not keeps_answers(before) or keeps_answers(after))
    and (not is_where_answers_lead(before) or is_where_answers_lead(after))
    and (not overlooks_no_agent(before) or overlooks_no_agent(after))
    and (not has_fresh_offer(before) or has_fresh_offer(after))
}
