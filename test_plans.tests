// The plans and recordings that the Stet tests use. The sample server in hosts/c/ has a plan of its
// own, which is the one that the transcripts use.

import ./language { Language }
import ./plan { Choice, Menu, Phrase, Plan, Recording }

pub const general = 10
pub const grants = 11
pub const lost_cards = 12
pub const health = 13

// Menu 0 has 1 for menu 1, and 2 for health. Menu 1 has 1 for grants, 2 for lost cards, and 9 to go
// back.
pub fn two_menus(has_notices: Bool) -> List<Menu> {
  [
    Menu {
      choices: [Choice { key: '1', target: :menu(1) }, Choice { key: '2', target: :queue(health) }],
      person_queue: general,
      has_notice: has_notices,
    },
    Menu {
      choices: [
        Choice { key: '1', target: :queue(grants) },
        Choice { key: '2', target: :queue(lost_cards) },
        Choice { key: '9', target: :menu(0) },
      ],
      person_queue: grants,
      has_notice: has_notices,
    },
  ]
}

// Every phrase for those menus, apart from the language's name and the announcement.
pub const phrases: List<Phrase> = [
  :notice(0),
  :notice(1),
  :question(0),
  :question(1),
  :menu_help,
  :invalid_choice,
  :not_recorded,
  :all_busy,
  :callback_option,
  :callback_booked,
  :other_language_option,
  :please_hold,
  :not_on_duty,
  :closed,
]

pub fn phrases_without(missing: [Phrase]) -> List<Phrase> {
  phrases.filter(phrase => not missing.has(phrase))
}

// Each language has its name, and the phrases that `phrases_of` gives it.
pub fn recordings(phrases_of: fn(Language) -> List<Phrase>) -> List<Recording> {
  var all = List<Recording>()
  for language in Language.all {
    all.push(Recording { language, phrase: :language_option })
    for phrase in phrases_of(language) { all.push(Recording { language, phrase }) }
  }

  all
}

pub fn plan_with(menus: [Menu], phrases_of: fn(Language) -> List<Phrase>) -> Plan {
  Plan.new(menus, recordings(phrases_of)) catch e { panic("a test's plan is bad: {e}") }
}

// Every language has all of `phrases`, except that isiZulu lacks these. Only Sesotho and Setswana
// have the announcement.
pub fn two_menu_plan(missing_in_zulu: [Phrase] = [], has_notices: Bool = false) -> Plan {
  plan_with(two_menus(has_notices), language => match language {
    :zulu => phrases_without(missing_in_zulu)
    :sotho | :tswana => phrases + [Phrase.announcement]
    else => phrases
  })
}

// Only one language has anything but its name.
pub fn one_language_plan(menus: [Menu], spoken: Language, recorded: [Phrase]) -> Plan {
  plan_with(menus, language => if language == spoken { recorded } else { [] })
}

// Four menus in a row. In each, 1 goes on, 7 asks again, and 8 and 9 go to menus 1 and 2.
pub fn four_menu_plan() -> Plan {
  chain = List.filled_by(4, id => Menu {
    choices: [
      Choice { key: '1', target: if id < 3 { :menu(id + 1) } else { :queue(general) } },
      Choice { key: '7', target: :menu(id) },
      Choice { key: '8', target: :menu(1) },
      Choice { key: '9', target: :menu(2) },
    ],
    person_queue: general,
  })

  plan_with(chain, _ => phrases + [Phrase.question(2), :question(3)])
}
