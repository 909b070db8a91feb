// The terms that the claims use. Nothing here runs, and none of it calls the flow's own helpers, so
// that a slip in one of those can't change the rule too.

import ./flow { Flow }
import ./plan { Phrase }
import ./prompt { Sound }

pub spec fn is_recorded(flow: Flow, phrase: Phrase) -> Bool {
  flow.language is some(language) and flow.plan.has(language, phrase)
}

// The caller is only ever at a stage that can be spoken to them.
pub spec fn is_consistent(flow: Flow) -> Bool {
  match flow.stage {
    :ringing => flow.queue is none and not flow.is_apologizing
    :languages(_) => true
    :notice =>
      flow.queue is none and is_recorded(flow, :notice(flow.menu)) and not flow.is_apologizing
    :question => flow.queue is none and is_recorded(flow, :question(flow.menu))
    :not_recorded => flow.queue is none and is_recorded(flow, :not_recorded)
    :offer => flow.queue is not none and is_recorded(flow, :all_busy)
    :other_languages(page) => flow.queue is not none
      and any language in flow.offered { page is :first or language.page is :second }
    :holding => flow.queue is not none
    :transferred(_) => flow.queue is not none and not flow.is_apologizing
  }
}

// Whether the caller has been asked to press a key.
pub spec fn is_in_menu(flow: Flow) -> Bool {
  flow.stage is not :ringing | :notice | :holding | :transferred(_) and not flow.is_apologizing
}

// There's something to hear, and the server has every recording in it.
pub spec fn is_playable(flow: Flow, sounds: [Sound]) -> Bool {
  sounds.size > 0 and every sound in sounds {
    if sound is :speech(recording) { flow.plan.has(recording.language, recording.phrase) }
  }
}
