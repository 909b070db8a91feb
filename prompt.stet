// Chooses what a caller hears at each stage of the call.

import ./flow { Flow }
import ./language { Language, Page }
import ./plan { Phrase, Recording }
import ./rules {
  announces_listed_languages, explains_stage, has_offer, has_right_opening, is_consistent,
  is_hearing_offer, is_in_own_language, is_on_page, is_playable, plays_announcement_once,
}

pub type Sound =
  // One of the plan's recordings.
  | speech(Recording)
  // The helpline's name and "0 for a person", which all callers hear until they choose a language.
  | greeting
  // An error tone, of a second or so.
  | tone
  // A stretch of music, with no words.
  | music

pub fn sounds_for(flow: Flow) -> List<Sound> {
  claim is_in_own_language(flow, result)
  claim announces_listed_languages(flow, result)
  claim has_right_opening(flow, result)
  claim if is_consistent(flow) { has_offer(result) == is_hearing_offer(flow) }
  claim if is_consistent(flow) { explains_stage(flow, result) }
  claim if is_consistent(flow) { plays_announcement_once(flow, result) }
  claim if is_consistent(flow) and flow.stage is not :ringing | :transferred(_) {
    is_playable(flow, result)
  }

  if flow.is_apologizing { return [Sound.tone] + say(flow, :invalid_choice) }

  match flow.stage {
    :ringing | :transferred(_) => []
    :languages(:first) if flow.language is none => [Sound.greeting] + announce(Language.all, :first)
    :languages(page) => announce(Language.all, page)
    :notice => say(flow, :notice(flow.menu))
    :question => say(flow, :question(flow.menu)) + say(flow, :menu_help)
    :not_recorded => say(flow, :not_recorded)
    :offer => {
      var sounds = say(flow, flow.opening())
      if flow.offers_callback() { sounds += say(flow, :callback_option) }
      if not flow.offered.is_empty() { sounds += say(flow, :other_language_option) }
      sounds
    }
    :other_languages(page) => announce(flow.offered, page) + say(flow, :menu_help)
    :announcement => say(flow, :announcement)
    :holding if flow.language is none => announce(Language.all, :first) + [Sound.music]
    :holding => say(flow, :please_hold) + [Sound.music]
  }
}

// Each language is announced in itself, so that its speakers can find it. The first page has them
// all, and says "9 and then 1" for those of the second.
fn announce(languages: [Language], page: Page) -> List<Sound> {
  claim every sound in result {
    sound is :speech(recording) and recording.phrase is :language_option
  }

  claim every language: Language {
    result.has(:speech(Recording { language, phrase: :language_option }))
      == (languages.has(language) and is_on_page(language, page))
  }

  listed = languages.filter(language => page is :first or language.page is :second)
  listed.map(language => Sound.speech(Recording { language, phrase: :language_option }))
}

// A phrase that's missing in the caller's language is left out, and never taken from another.
fn say(flow: Flow, phrase: Phrase) -> List<Sound> {
  language = flow.language else return []
  if flow.plan.has(language, phrase) { [:speech(Recording { language, phrase })] } else { [] }
}
