// The call flow of a helpline that answers in South Africa's eleven spoken official languages. The
// phone server reports what happens on a line, and carries out the instructions that it gets back.

// A panic would end the phone server, and every call on it.
must only panic explicitly

import ./flow { Agent, Flow, Handover }
import ./language { Key }
import ./plan { Plan, QueueId }
import ./prompt { Sound, sounds_for }

// Numbers a call's prompts and transfers, so that a late report about an earlier one can be
// ignored.
pub type Turn = Size

pub type Event =
  // The server has picked up the line.
  | answered
  | key(Key)
  // This prompt has played to its end.
  | finished(Turn)
  // The silence timer of this prompt has run out.
  | silence(Turn)
  // All the agents who are free now, with those to try first at the front. Report this when a call
  // begins, and whenever it changes, starting with the caller who has waited longest.
  | agents(List<Agent>)
  // This transfer couldn't be made, and the caller is still on the line.
  | transfer_failed(Turn)

// Sounds to play one after another. Report `finished` after the last.
pub data Prompt {
  turn: Turn,
  sounds: List<Sound>,
  // If this is true, start the silence timer when the prompt has finished.
  expects_key: Bool,
}

// The call is over for the library, unless you report `transfer_failed`.
pub data Transfer { turn: Turn, handover: Handover }

pub type Instruction =
  | play(Prompt)
  // Cut this prompt off.
  | stop(Turn)
  | transfer(Transfer)

// One caller's progress. It has its own copy of the plan, and shares nothing with other calls.
pub type Call { flow: Flow, turn: Turn = 0, is_playing: Bool = false }

// Pass false for `can_call_back` if the caller's number is withheld.
export fn Call.new(plan: Plan, can_call_back: Bool) -> Call {
  Call { flow: Flow.new(plan, can_call_back) }
}

// Returns what the server has to do about the event, in order. That may be nothing.
export fn Call.handle(edit self, event: Event) -> List<Instruction> {
  has_moved = match event {
    :answered => @flow.answer()
    :key(key) => @flow.press(key)
    :finished(turn) => {
      if turn != @turn or not @is_playing { return [] }
      @is_playing = false
      @flow.finish_prompt()
    }
    :silence(turn) => turn == @turn and @flow.hear_silence()
    :agents(agents) => @flow.report_agents(agents)
    :transfer_failed(turn) => turn == @turn and @flow.fail_transfer()
  }

  if has_moved { @next_turn() } else { [] }
}

// Returns the queue that the caller is in, from when they finish the menus until they're
// transferred.
export fn Call.queue(self) -> QueueId? {
  if @flow.stage is :transferred(_) { none } else { @flow.queue }
}

fn Call.next_turn(edit self) -> List<Instruction> {
  var instructions = List<Instruction>()
  if @is_playing { instructions.push(:stop(@turn)) }

  @turn += 1
  @is_playing = @flow.stage is not :transferred(_)
  instructions.push(
    if @flow.stage is :transferred(handover) {
      :transfer(Transfer { turn: @turn, handover })
    } else {
      :play(Prompt { turn: @turn, sounds: sounds_for(@flow), expects_key: @flow.expects_key() })
    }
  )

  instructions
}
