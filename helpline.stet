// The call flow of a helpline that answers in South Africa's eleven spoken official languages. The
// phone server reports what happens on a line, and carries out the instructions that it gets back.

// A panic would end the phone server, and every call on it.
must only panic explicitly

import ./flow { Agent, Duty, Flow, Handover, HeldKey }
import ./language { Key, Language }
import ./plan { Plan, QueueId, Recording }
import ./prompt { Sound, sounds_for }
import ./rules {
  announces_listed_languages, asked_for_any_callback, awaits_agent, destination, explains_stage,
  follows_choices, has_offer, has_right_opening, held_past_prompt, holds_no_key_back, is_consistent,
  is_getting_person, is_hearing_offer, is_ignored, is_in_menu, is_in_own_language, is_listed,
  is_listening, is_offered_key, is_playable, is_valid_key, is_where_answers_lead, keeps_answers,
  keeps_progress, keys_renewed_offer, language_page, last_key_used, overlooks_no_agent,
  plays_announcement_once, press_in, queue_waited_in, skips_no_spoken_menu, stage_before_keys,
  stops_at_invalid_key, suits_caller, takes_in_order, tells_truth, took_up_offer, tracks_offer,
  tracks_prompt_key, uses_no_doubled_key,
}

part laws

// Numbers a call's prompts and transfers, so that a late report about an earlier one can be
// ignored.
pub type Turn = Size

pub type Event =
  // The server has picked up the line.
  | answered
  | key(Key)
  // This prompt has played to its end.
  | finished(Turn)
  // The silence timer of this prompt has run out.
  | silence(Turn)
  // All the agents who are free now, with those to try first at the front. Report this when a call
  // begins, and whenever it changes, starting with the caller who has waited longest.
  | agents(List<Agent>)
  // This transfer couldn't be made, and the caller is still on the line. The call passes over that
  // agent until the next `agents`, so report those afterward, less any who can't be reached.
  | transfer_failed(Turn)
  // Every queue and language that has an agent on duty, busy or free. It replaces the last roster,
  // may be empty or have repeats, and gives no instruction. If you keep a roster, report it before
  // `answered`, and to every call whenever it changes.
  | roster(List<Duty>)

// Sounds to play one after another. Report `finished` after the last.
pub data Prompt {
  turn: Turn,
  sounds: List<Sound>,
  // If this is true, start the silence timer when the prompt has finished.
  expects_key: Bool,
}

// The call is over for the library, unless you report `transfer_failed`.
pub data Transfer { turn: Turn, handover: Handover }

pub type Instruction =
  | play(Prompt)
  // Cut this prompt off.
  | stop(Turn)
  | transfer(Transfer)

// One caller's progress. It has its own copy of the plan, and shares nothing with other calls.
pub type Call {
  flow: Flow,
  turn: Turn = 0,
  is_playing: Bool = false,
  // Every sound that the server has been told to play. It takes no memory.
  played: ProofOnly<List<Sound>> = proof_only([]),
}
  claim is_consistent(@flow) and holds_no_key_back(@flow)
  // **Language.** Nothing but the caller's own keys decides it.
  claim follows_choices(@flow)
  // **Answers.** Nothing but the caller's own keys adds one or takes one away.
  claim keeps_answers(@flow)
  // They have no gap, and the caller is never in a menu or a queue that they don't lead to.
  claim is_where_answers_lead(@flow)
  // **Consent.** The offer's keys work from when it first begins to play, and not before.
  claim @flow.was_offered == has_offer(@played)
  claim if is_hearing_offer(@flow) { @flow.was_offered }
  // **Doubled keys.** Every key counts again once the prompt has ended.
  claim @flow.prompt_key is none or (@is_playing and @flow.stage is not :ringing | :transferred(_))
  // **A dropped 9.** It doesn't outlast the next key, or the end of the next prompt.
  claim if @flow.has_dropped_nine {
    (@flow.is_apologizing or @flow.prompt_key is none)
      and @flow.stage is not :ringing
      and @is_playing != (@flow.stage is :transferred(_))
  }
  // **Callbacks.**
  claim asked_for_any_callback(@flow)
  // **No needless wait.**
  claim overlooks_no_agent(@flow)
  // **No dead line.** Until the transfer, a prompt is playing or a silence timer is running.
  claim @flow.stage is :ringing | :transferred(_) or @is_playing or is_in_menu(@flow)

// Pass false for `can_call_back` if the caller's number is withheld.
export fn Call.new(plan: Plan, can_call_back: Bool) -> Call {
  claim identical(result.flow.plan, plan) and result.flow.presses.is_empty()
  claim result.flow.can_call_back == can_call_back and result.flow.free_agents.is_empty()
  claim result.flow.stage is :ringing
    and result.flow.roster is none
    and result.flow.held_keys.is_empty()
    and not result.flow.was_silent
    and not result.flow.has_dropped_nine
    and result.flow.heard_in_full.is_empty()
    and result.played.is_empty()

  Call { flow: Flow.new(plan, can_call_back) }
}

// Returns what the server has to do about the event, in order. That may be nothing.
export fn Call.handle(edit self, event: Event) -> List<Instruction> {
  spec before = old @flow
  spec ends_announcement = event == :finished(old @turn) and before.stage is :announcement

  claim identical(@flow.plan, before.plan)

  // **Language.** What the caller hears, and whom they reach, follow from what they chose.
  claim every instruction in result {
    match instruction {
      :play(prompt) => is_in_own_language(@flow, prompt.sounds)
      :transfer(transfer) => suits_caller(@flow, transfer.handover)
      :stop(_) => true
    }
  }

  // **Consent.** A callback or another language is only taken by a key that arrives after the
  // caller has been offered it. It may have waited for the announcement, if it isn't doubled.
  claim if @flow.accepted is some(language) and before.accepted != language {
    has_offer(old @played)
      and before.prompt_key != language.key
      and if ends_announcement {
        before.held_keys.has(HeldKey { key: language.key })
      } else {
        event == :key(language.key)
          and before.stage is :other_languages(_)
          and is_listed(before, language)
      }
  }

  claim if destination(@flow) is some(:callback(_)) and not result.is_empty() {
    has_offer(old @played)
      and before.prompt_key != '2'
      and if ends_announcement {
        before.held_keys.has(HeldKey { key: '2' })
      } else {
        event == :key('2')
      }
  }

  // Only the caller's own key, or the music's end, begins their first offer, and no key is held
  // then.
  claim if has_offer(@played) and not has_offer(old @played) {
    @flow.held_keys.is_empty()
      and (@flow.presses.size > before.presses.size
        or (event == :finished(old @turn)
          and before.stage is :holding
          and not before.is_apologizing))
  }

  claim @played
    == if result.last() is some(:play(prompt)) { old @played + prompt.sounds } else { old @played }

  // Without a key, nothing but the pick-up takes a caller to a list of languages, where a key that
  // was meant for something else would choose one. Hold only has the list if they've chosen none.
  claim match stage_before_keys(before, @flow) {
    :languages(_) => before.stage is :ringing | :languages(_)
    :other_languages(_) => before.stage is :other_languages(_)
    else => true
  }

  // **Language.** Wherever a language can be chosen, 9 leads to the last three.
  claim if event is :key('9') and is_listening(before) and language_page(before) is not none {
    @flow.stage is :languages(:second)
  }

  // **A dropped 9.** It's remembered through the apology, any transfers, and the next prompt.
  claim @flow.has_dropped_nine
    == if event is :key(key) {
      before.is_apologizing and key == '9'
    } else {
      before.has_dropped_nine
        and (before.is_apologizing or not old @is_playing or (@is_playing and result.is_empty()))
    }

  claim if event is :key(key) and key != '0' and before.is_apologizing { result.is_empty() }
  claim if event is :key('1'..='3') and before.has_dropped_nine {
    @flow.language == before.language and @flow.accepted == before.accepted
  }

  // **Doubled keys.** One that would take up the offer does nothing at all.
  spec ignores_key =
    event is :key(key) and not before.is_apologizing and is_ignored(before, HeldKey { key })
  claim if ignores_key { result.is_empty() and identical(self, old self) }
  claim if event is :key(key) and took_up_offer(before, @flow) { is_offered_key(before, key) }

  // Only the key that began a prompt can be doubled, and that lasts as long as the prompt plays.
  claim if not result.is_empty() {
    tracks_prompt_key(before, @flow)
  } else if @is_playing {
    @flow.prompt_key == before.prompt_key
  }

  // **Keys ahead.** A key goes behind those that are held, and is used at once in a menu or on
  // hold. During an apology, only 0 counts.
  spec keys = if event is :key(key) and (key == '0' or not before.is_apologizing) {
    before.held_keys + [HeldKey { key }]
  } else if ends_announcement {
    held_past_prompt(before)
  } else {
    before.held_keys
  }

  claim takes_in_order(before, keys, @flow) and uses_no_doubled_key(before, keys, @flow)

  // Of the keys that were held, only one that waited for the announcement can be ignored.
  claim if is_listening(@flow) and @flow.presses.size - before.presses.size < keys.size {
    ends_announcement or ignores_key
  }

  claim if event is :key(key) and not ignores_key and is_listening(before) {
    @flow.presses == before.presses + [press_in(before, key)]
      and @flow.is_apologizing != is_valid_key(before, key)
  }

  claim stops_at_invalid_key(before, @flow)

  // **Menus.** Only one that can't be spoken is skipped, and the offer never takes its place.
  claim if event is not :key('0') | :silence(_) and before.held_keys.is_empty() {
    skips_no_spoken_menu(before, @flow)
  }

  // **Notices and the announcement.** One counts as heard once it has played to its end, and so
  // never plays again.
  claim every recording: Recording {
    @flow.heard_in_full.has(recording)
      == (before.heard_in_full.has(recording)
        or (event == :finished(old @turn)
          and before.stage is :notice | :announcement
          and before.language == recording.language
          and recording.phrase
            == if ends_announcement { :announcement } else { :notice(before.menu) }))
  }

  // **The announcement.** Music never comes before all of it, and it never comes again.
  claim if result.last() is some(:play(prompt)) { plays_announcement_once(@flow, prompt.sounds) }

  // Nothing but a free agent cuts it short, and hold follows it.
  claim if before.stage is :announcement and not result.is_empty() {
    ends_announcement or event is :agents(_)
  }

  claim if ends_announcement { stage_before_keys(before, @flow) is :holding }

  // **A person.** 0 works in every menu, on hold, and during an apology.
  claim if event is :key('0') and before.stage is not :ringing | :notice | :transferred(_) {
    is_getting_person(@flow)
  }

  // **Silence.** The first repeats the menu, and the second leads to a person. Only a key starts
  // the count again.
  claim if event == :silence(old @turn) and is_in_menu(before) {
    @flow.was_silent
      and not result.is_empty()
      and if before.was_silent {
        is_getting_person(@flow)
      } else {
        is_in_menu(@flow) and @flow.stage == before.stage
      }
  } else {
    @flow.was_silent == (before.was_silent and @flow.presses.size == before.presses.size)
  }

  // **Answers.** Neither asking for the languages nor choosing one loses anything.
  claim if event is :key(key) and (key == '*' or language_page(before) is not none) {
    keeps_progress(before, @flow)
  }

  // Nor does an event that uses no key.
  claim if @flow.presses.size == before.presses.size { keeps_progress(before, @flow) }

  // **No needless wait.** The free agents are those of the server's latest report, less every entry
  // of an agent to whom a transfer has failed since.
  spec failed = if event == :transfer_failed(old @turn) { destination(before) } else { none }
  claim if event is :agents(agents) {
    @flow.free_agents == agents
  } else if failed is some(:agent(id)) {
    @flow.free_agents == before.free_agents.filter(agent => agent.id != id)
  } else {
    @flow.free_agents == before.free_agents
  }

  // The caller still gets a person, and is never sent straight back to what has just failed.
  claim if failed is not none { is_getting_person(@flow) and destination(@flow) != failed }

  // **The roster.** It replaces the last one, and neither moves the caller nor undoes a choice.
  claim if event is :roster(roster) {
    result.is_empty()
      and @flow.roster == roster
      and @flow.stage == before.stage
      and @flow.language == before.language
      and @flow.accepted == before.accepted
      and @flow.answers == before.answers
  } else {
    @flow.roster == before.roster
  }

  // **Cover and the offer.** They go by who was on duty and free when they were worked out. For a
  // caller who is already waiting, that's when a key asks for it, or after music or an apology,
  // even if hold follows. The announcement's end only does so by the keys that waited for it.
  spec ends_music_or_apology = event == :finished(old @turn)
    and before.stage is :offer | :holding
    and not is_hearing_offer(before)
  claim tracks_offer(before, @flow, ends_music_or_apology or keys_renewed_offer(before, @flow))

  // **A true offer.** What it says of the staff is so, unless a silence is repeating it.
  claim if result.last() is some(:play(prompt)) {
    has_right_opening(@flow, prompt.sounds)
      and ((event is :silence(_) and is_hearing_offer(before)) or tells_truth(@flow, prompt.sounds))
  }

  // **Callbacks.** Only a failed booking takes the callback away, and nothing brings it back.
  claim @flow.can_call_back == (before.can_call_back and failed is not some(:callback(_)))

  // A report about another turn changes nothing.
  claim if event is :finished(turn) | :silence(turn) | :transfer_failed(turn)
      and turn != old @turn {
    result.is_empty() and identical(self, old self)
  }

  // A report of agents only interrupts a caller who is waiting, and only to put them through.
  claim if event is :agents(_) and not result.is_empty() {
    awaits_agent(before) and destination(@flow) is some(:agent(_))
  }

  // Nothing follows a transfer, unless it fails.
  claim if before.stage is :transferred(_) { result.is_empty() == (failed is none) }

  // **No dead line.** Picking up the line begins the call, and an apology ends with its prompt.
  // If cover begins then, the front desk may take the caller at once. If there's no longer an offer
  // to make, the announcement may be next.
  claim if event is :answered { @flow.stage is not :ringing }
  claim if event == :finished(old @turn) and before.is_apologizing {
    is_listening(@flow)
      or @flow.stage is :announcement
      or (@flow.is_covered and not before.is_covered and is_getting_person(@flow))
  }

  // The server is told of every move. It never has two prompts playing, or one during a transfer.
  spec was_playing = old @is_playing and event != :finished(old @turn)
  claim if result.last() is some(last) {
    @turn == old @turn + 1
      and result[..result.size - 1]
        == (if was_playing { [Instruction.stop(old @turn)] } else { [] })
      and match last {
        :play(prompt) => prompt.turn == @turn and @is_playing and @flow.stage is not :transferred(_)
        :transfer(transfer) => transfer.turn == @turn
          and not @is_playing
          and @flow.stage == :transferred(transfer.handover)
        :stop(_) => false
      }
  } else {
    @turn == old @turn
      and @is_playing == was_playing
      and @flow.stage == before.stage
      and @flow.is_apologizing == before.is_apologizing
  }

  // **No dead line.** Each prompt can be played, and has a silence timer if it's a menu.
  claim every instruction in result {
    if instruction is :play(prompt) {
      is_playable(@flow, prompt.sounds) and prompt.expects_key == is_in_menu(@flow)
    }
  }

  // **Prompts.** The languages and options that are announced are those that can be chosen.
  claim every instruction in result {
    if instruction is :play(prompt) {
      announces_listed_languages(@flow, prompt.sounds) and explains_stage(@flow, prompt.sounds)
    }
  }

  has_moved = match event {
    :answered => @flow.answer()
    :key(key) => @flow.press(key)
    :finished(turn) => {
      if turn != @turn or not @is_playing { return [] }
      @is_playing = false
      @flow.finish_prompt()
    }
    :silence(turn) => turn == @turn and @flow.hear_silence()
    :agents(agents) => @flow.report_agents(agents)
    :transfer_failed(turn) => turn == @turn and @flow.fail_transfer()
    :roster(roster) => @flow.report_roster(roster)
  }

  if not has_moved { return [] }

  var instructions = List<Instruction>()
  if @is_playing { instructions.push(:stop(@turn)) }
  @turn += 1
  @is_playing = @flow.stage is not :transferred(_)

  prove is_consistent(@flow)
  @flow.begin_prompt()
  prove is_consistent(@flow)  // The claims about the prompt rest on this.
  next = instruction_for(@flow, @turn)
  if next is :play(prompt) { @played = proof_only(@played + prompt.sounds) }
  instructions.push(next)
  instructions
}

// Returns the queue that the caller waits in, from when they finish the menus until they're
// transferred. It's the front desk's while that covers for their own, so it can change as they
// wait.
export fn Call.queue(self) -> QueueId? {
  claim result == if destination(@flow) is none { queue_waited_in(@flow) } else { none }

  if @flow.stage is :transferred(_) { none } else { @flow.waiting_queue() }
}

fn instruction_for(flow: Flow, turn: Turn) -> Instruction {
  if flow.stage is :transferred(handover) { return :transfer(Transfer { turn, handover }) }
  :play(Prompt { turn, sounds: sounds_for(flow), expects_key: flow.expects_key() })
}
