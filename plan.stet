// What a helpline asks its callers, and which recordings it has in each language.

import ./language { Key, Language }

// A position in the plan's list of menus. Every call begins at menu 0.
pub type MenuId = Size

// The server's own number for a team of agents.
pub type QueueId = Int

pub type Target = menu(MenuId) | queue(QueueId)

// The key has to be from '1' to '9', since the others mean the same in every menu.
pub data Choice { key: Key, target: Target }

pub data Menu {
  choices: List<Choice>,
  // Where a caller goes who asks for a person here, or stays silent.
  person_queue: QueueId,
  // If this is true, the question is only asked in a language that also has the menu's notice.
  has_notice: Bool = false,
}

// Something that the helpline says, in whichever language.
pub type Phrase =
  // "For isiZulu, press 1." This is the only phrase that every language has to have.
  | language_option
  // What a caller has to hear in full before a menu, such as "In an emergency, dial 112."
  | notice(MenuId)
  // A menu's question and its choices.
  | question(MenuId)
  // "For a person, press 0. For another language, press star. To hear that again, press hash."
  | menu_help
  // "Sorry, that isn't one of the choices."
  | invalid_choice
  // "The next question isn't available in isiZulu. For a person, press 0. For another language,
  // press star."
  | not_recorded
  // "Everyone who speaks isiZulu is busy. To wait, press 1." Without this, a caller whose language
  // is on duty is offered nothing.
  | all_busy
  // "To be called back, press 2."
  | callback_option
  // "We'll call you back. Goodbye."
  | callback_booked
  // "To speak to someone in another language, press 3."
  | other_language_option
  // "Please stay on the line."
  | please_hold
  // "Nobody who speaks isiZulu is on duty now. To wait anyway, press 1."
  | not_on_duty
  // "We're closed now. To wait anyway, press 1." Without this, `not_on_duty` stands in.
  | closed
  // News for callers who wait, such as "This month's grants will be paid on the 5th." Where it's
  // recorded, it's heard in full before hold, once in each of the caller's languages.
  | announcement

pub data Recording { language: Language, phrase: Phrase }

pub type BadPlan =
  | no_menus
  // This menu has a choice whose key isn't from '1' to '9'.
  | reserved_key(MenuId)
  // This menu has two choices with the same key.
  | repeated_key(MenuId)
  // This menu has a choice that leads to a menu which doesn't exist.
  | broken_link(MenuId)
  // This language has no `language_option`, so its speakers couldn't find it.
  | unannounced(Language)

// There's a menu to begin at. Each choice has a digit of its own, and leads somewhere.
spec fn are_usable(menus: [Menu]) -> Bool {
  menus.size > 0 and every menu in menus {
    menu.choices.all_distinct(choice => choice.key) and every choice in menu.choices {
      '1' <= choice.key <= '9' and (choice.target is not :menu(id) or id < menus.size)
    }
  }
}

// Menus and recordings that have been checked.
pub type Plan { pub readonly menus: List<Menu>, recordings: Set<Recording> }
  claim are_usable(@menus)
  claim every language: Language {
    @recordings.has(Recording { language, phrase: :language_option })
  }

export fn Plan.new(menus: [Menu], recordings: [Recording]) -> Plan fails BadPlan {
  claim succeeds
    == (are_usable(menus) and every language: Language {
      recordings.has(Recording { language, phrase: :language_option })
    })

  claim if succeeds {
    result.menus == menus and every recording: Recording {
      result.has(recording.language, recording.phrase) == recordings.has(recording)
    }
  }

  if menus.is_empty() { fail :no_menus }
  if menus.find_where(menu => menu.has_reserved_key()) is some(id) { fail :reserved_key(id) }
  if menus.find_where(menu => menu.has_repeated_key()) is some(id) { fail :repeated_key(id) }
  if menus.find_where(menu => not menu.links_within(menus.size)) is some(id) {
    fail :broken_link(id)
  }

  recorded = Set.of(recordings)
  for language in Language.all {
    if not recorded.has(Recording { language, phrase: :language_option }) {
      fail :unannounced(language)
    }
  }

  Plan { menus, recordings: recorded }
}

pub fn Plan.has(self, language: Language, phrase: Phrase) -> Bool {
  @recordings.has(Recording { language, phrase })
}

// The queue that covers for a team with nobody on duty.
pub fn Plan.front_desk(self) -> QueueId { @menus[0].person_queue }

pub fn Menu.target_for(self, key: Key) -> Target? {
  claim match result {
    some(target) => @choices.has(Choice { key, target })
    none => every choice in @choices { choice.key != key }
  }

  @choices.first_where(choice => choice.key == key)?.target
}

fn Menu.has_reserved_key(self) -> Bool { @choices.any(choice => choice.key is not '1'..='9') }

fn Menu.has_repeated_key(self) -> Bool {
  Set.of(@choices.map(choice => choice.key)).size < @choices.size
}

fn Menu.links_within(self, menu_count: Size) -> Bool {
  @choices.all(choice => choice.target is not :menu(id) or id < menu_count)
}
