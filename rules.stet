// The terms that the claims use. Nothing here runs, and none of it calls the flow's own helpers, so
// that a slip in one of those can't change the rule too.

import ./flow { Flow, Stage }
import ./language { Key }
import ./plan { Phrase }
import ./prompt { Sound }

// A key that was used, and where the caller was at the time.
pub data Press { stage: Stage, key: Key }

pub spec fn is_recorded(flow: Flow, phrase: Phrase) -> Bool {
  flow.language is some(language) and flow.plan.has(language, phrase)
}

// The caller is only ever at a stage that can be spoken to them.
pub spec fn is_consistent(flow: Flow) -> Bool {
  match flow.stage {
    :ringing => flow.queue is none and not flow.is_apologizing
    :languages(_) => true
    :notice =>
      flow.queue is none and is_recorded(flow, :notice(flow.menu)) and not flow.is_apologizing
    :question => flow.queue is none and is_recorded(flow, :question(flow.menu))
    :not_recorded => flow.queue is none and is_recorded(flow, :not_recorded)
    :offer => flow.queue is not none and is_recorded(flow, :all_busy)
    :other_languages(page) => flow.queue is not none
      and any language in flow.offered { page is :first or language.page is :second }
    :holding => flow.queue is not none
    :transferred(_) => flow.queue is not none and not flow.is_apologizing
  }
}

// Whether the caller has been asked to press a key.
pub spec fn is_in_menu(flow: Flow) -> Bool {
  flow.stage is not :ringing | :notice | :holding | :transferred(_) and not flow.is_apologizing
}

// There's something to hear, and the server has every recording in it.
pub spec fn is_playable(flow: Flow, sounds: [Sound]) -> Bool {
  sounds.size > 0 and every sound in sounds {
    if sound is :speech(recording) { flow.plan.has(recording.language, recording.phrase) }
  }
}

// Whether a key would be used at once.
pub spec fn is_listening(flow: Flow) -> Bool {
  is_in_menu(flow) or (flow.stage is :holding and not flow.is_apologizing)
}

// A key is only held while the line rings or a notice plays.
pub spec fn holds_no_key_back(flow: Flow) -> Bool {
  flow.held_keys.is_empty() or flow.stage is :ringing | :notice
}

pub spec fn used_keys(flow: Flow) -> [Key] { flow.presses.map(press => press.key) }

// The first few of `keys` were used, once each and in order. The rest are still held, unless an
// invalid choice or a transfer has cleared them.
pub spec fn uses_in_order(before: Flow, keys: [Key], after: Flow) -> Bool {
  count = after.presses.size - before.presses.size
  0 <= count <= keys.size
    and used_keys(after) == used_keys(before) + keys[..count]
    and if after.is_apologizing or after.stage is :transferred(_) {
      after.held_keys.is_empty()
    } else {
      after.held_keys == keys[count..]
    }
}
