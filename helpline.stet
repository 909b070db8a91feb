// The call flow of a helpline that answers in South Africa's eleven spoken official languages. The
// phone server reports what happens on a line, and carries out the instructions that it gets back.

// A panic would end the phone server, and every call on it.
must only panic explicitly

import ./flow { Agent, Destination, Duty, Flow, Handover, HeldKey }
import ./language { Key, Language }
import ./plan { Plan, QueueId, Recording }
import ./prompt { Sound, sounds_for }
import ./rules {
  announces_listed_languages, asked_for_any_callback, awaits_agent, count_used_keys, destination,
  explains_stage, follows_choices, has_offer, has_right_opening, held_past_prompt,
  holds_no_key_back, is_consistent, is_getting_person, is_hearing_offer, is_ignored, is_in_menu,
  is_in_own_language, is_listed, is_listening, is_offered_key, is_playable, is_where_answers_lead,
  keeps_answers, keeps_progress, language_page, last_key_used, makes_offer_again,
  overlooks_no_agent, plays_announcement_once, press_in, queue_waited_in, skips_no_spoken_menu,
  stage_before_keys, stops_at_invalid_key, suits_caller, takes_in_order, tells_truth, took_up_offer,
  tracks_offer, tracks_prompt_key, uses_no_doubled_key,
}

part laws, promises

// Numbers a call's prompts and transfers, so that a late report about an earlier one can be
// ignored.
pub type Turn = Size

pub type Event =
  // The server has picked up the line.
  | answered
  | key(Key)
  // This prompt has played to its end.
  | finished(Turn)
  // The silence timer of this prompt has run out.
  | silence(Turn)
  // All the agents who are free now, with those to try first at the front. Report this when a call
  // begins, and whenever it changes, starting with the caller who has waited longest.
  | agents(List<Agent>)
  // This transfer couldn't be made, and the caller is still on the line. The call passes over that
  // agent until the next `agents`, so report those afterward, less any who can't be reached.
  | transfer_failed(Turn)
  // Every queue and language that has an agent on duty, busy or free. It replaces the last roster,
  // may be empty or have repeats, and gives no instruction. If you keep a roster, report it before
  // `answered`, and to every call whenever it changes.
  | roster(List<Duty>)

// Sounds to play one after another. Report `finished` after the last.
pub data Prompt {
  turn: Turn,
  sounds: List<Sound>,
  // If this is true, start the silence timer when the prompt has finished.
  expects_key: Bool,
}

// The call is over for the library, unless you report `transfer_failed`.
pub data Transfer { turn: Turn, handover: Handover }

pub type Instruction =
  | play(Prompt)
  // Cut this prompt off.
  | stop(Turn)
  | transfer(Transfer)

// One caller's progress. It has its own copy of the plan, and shares nothing with other calls.
pub type Call {
  flow: Flow,
  turn: Turn = 0,
  is_playing: Bool = false,
  // Every sound that the server has been told to play. It takes no memory.
  played: ProofOnly<List<Sound>> = proof_only([]),
}
  claim is_consistent(@flow) and holds_no_key_back(@flow)
  // **Language.** Nothing but the caller's own keys decides it.
  claim follows_choices(@flow)
  // **Answers.** Nothing but the caller's own keys adds one or takes one away.
  claim keeps_answers(@flow)
  // They have no gap, and the caller is never in a menu or a queue that they don't lead to.
  claim is_where_answers_lead(@flow)
  // **Consent.** The offer's keys work from when it first begins to play, and not before.
  claim @flow.was_offered == has_offer(@played)
  claim if is_hearing_offer(@flow) { @flow.was_offered }
  // **Doubled keys.** Every key counts again once the prompt has ended.
  claim @flow.prompt_key is none or (@is_playing and @flow.stage is not :ringing | :transferred(_))
  // **A dropped 9.** It doesn't outlast the next key, or the end of the next prompt.
  claim if @flow.has_dropped_nine {
    (@flow.is_apologizing or @flow.prompt_key is none)
      and @flow.stage is not :ringing
      and @is_playing != (@flow.stage is :transferred(_))
  }
  // **Callbacks.**
  claim asked_for_any_callback(@flow)
  // **No needless wait.**
  claim overlooks_no_agent(@flow)
  // **No dead line.** Until the transfer, a prompt is playing or a silence timer is running.
  claim @flow.stage is :ringing | :transferred(_) or @is_playing or is_in_menu(@flow)

// Pass false for `can_call_back` if the caller's number is withheld.
export fn Call.new(plan: Plan, can_call_back: Bool) -> Call {
  claim identical(result.flow.plan, plan) and result.flow.presses.is_empty()
  claim result.flow.can_call_back == can_call_back and result.flow.free_agents.is_empty()
  claim result.flow.stage is :ringing
    and result.flow.roster is none
    and result.flow.held_keys.is_empty()
    and not result.flow.was_silent
    and not result.flow.has_dropped_nine
    and result.flow.heard_in_full.is_empty()
    and result.played.is_empty()

  Call { flow: Flow.new(plan, can_call_back) }
}

// Returns what the server has to do about the event, in order. That may be nothing.
export fn Call.handle(edit self, event: Event) -> List<Instruction> {
  // promises.stet has each of these rules in full.
  claim identical(@flow.plan, old @flow.plan)
  claim instructs_server(old self, event, self, result)
  claim ignores_late_reports(old self, event, self, result)
  claim leaves_no_dead_line(old self, event, self, result)
  claim keeps_language(old self, event, self, result)
  claim keeps_menus_and_answers(old self, event, self)
  claim leads_to_person(old self, event, self, result)
  claim uses_keys_in_order(old self, event, self, result)
  claim ignores_doubled_key(old self, event, self, result)
  claim remembers_dropped_nine(old self, event, self, result)
  claim plays_messages_in_full(old self, event, self, result)
  claim follows_free_agents(old self, event, self, result)
  claim follows_roster(old self, event, self, result)
  claim makes_true_offer(old self, event, self, result)
  claim needs_consent(old self, event, self, result)

  has_moved = match event {
    :answered => @flow.answer()
    :key(key) => @flow.press(key)
    :finished(turn) => {
      if turn != @turn or not @is_playing { return [] }
      @is_playing = false
      @flow.finish_prompt()
    }
    :silence(turn) => turn == @turn and @flow.hear_silence()
    :agents(agents) => @flow.report_agents(agents)
    :transfer_failed(turn) => turn == @turn and @flow.fail_transfer()
    :roster(roster) => @flow.report_roster(roster)
  }

  if not has_moved { return [] }

  var instructions = List<Instruction>()
  if @is_playing { instructions.push(:stop(@turn)) }
  @turn += 1
  @is_playing = @flow.stage is not :transferred(_)

  prove is_consistent(@flow)
  @flow.begin_prompt()
  prove is_consistent(@flow)  // The claims about the prompt rest on this.
  next = instruction_for(@flow, @turn)
  if next is :play(prompt) { @played = proof_only(@played + prompt.sounds) }
  instructions.push(next)
  instructions
}

// Returns the queue that the caller waits in, from when they finish the menus until they're
// transferred. It's the front desk's while that covers for their own, so it can change as they
// wait.
export fn Call.queue(self) -> QueueId? {
  claim result == if destination(@flow) is none { queue_waited_in(@flow) } else { none }

  if @flow.stage is :transferred(_) { none } else { @flow.waiting_queue() }
}

fn instruction_for(flow: Flow, turn: Turn) -> Instruction {
  if flow.stage is :transferred(handover) { return :transfer(Transfer { turn, handover }) }
  :play(Prompt { turn, sounds: sounds_for(flow), expects_key: flow.expects_key() })
}
