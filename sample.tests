// A small helpline for the tests.

import ./language { Language }
import ./plan { Choice, Menu, Phrase, Plan, Recording }

pub const general = 10
pub const grants = 11
pub const lost_cards = 12
pub const health = 13

pub fn menus(has_notices: Bool) -> List<Menu> {
  [
    Menu {
      choices: [Choice { key: '1', target: :menu(1) }, Choice { key: '2', target: :queue(health) }],
      person_queue: general,
      has_notice: has_notices,
    },
    Menu {
      choices: [
        Choice { key: '1', target: :queue(grants) },
        Choice { key: '2', target: :queue(lost_cards) },
        Choice { key: '9', target: :menu(0) },
      ],
      person_queue: grants,
      has_notice: has_notices,
    },
  ]
}

pub const phrases: List<Phrase> = [
  :language_option,
  :notice(0),
  :notice(1),
  :question(0),
  :question(1),
  :menu_help,
  :invalid_choice,
  :not_recorded,
  :all_busy,
  :callback_option,
  :callback_booked,
  :other_language_option,
  :please_hold,
  :not_on_duty,
  :closed,
]

// Four menus in a row. In each, 1 goes on, 7 asks again, and 8 and 9 go to menus 1 and 2.
pub fn deep_plan() -> Plan {
  var chain = List<Menu>(), spoken = copy phrases
  for id in 0..4 {
    choices: List<Choice> = [
      Choice { key: '1', target: if id < 3 { :menu(id + 1) } else { :queue(general) } },
      Choice { key: '7', target: :menu(id) },
      Choice { key: '8', target: :menu(1) },
      Choice { key: '9', target: :menu(2) },
    ]
    chain.push(Menu { choices, person_queue: general })
    spoken.push_unique(:question(id))
  }

  recordings =
    Language.all.flat_map(language => spoken.map(phrase => Recording { language, phrase }))
  Plan.new(chain, recordings) catch e { panic("the deep plan is bad: {e}") }
}

// Every language has all of `phrases`, except that isiZulu lacks these. Only Sesotho and Setswana
// have the announcement.
pub fn plan(missing_in_zulu: [Phrase] = [], has_notices: Bool = false) -> Plan {
  var recordings = List<Recording>()
  for language in Language.all {
    for phrase in phrases {
      if language is :zulu and missing_in_zulu.has(phrase) { continue }
      recordings.push(Recording { language, phrase })
    }
  }

  for language in [Language.sotho, :tswana] {
    recordings.push(Recording { language, phrase: :announcement })
  }

  Plan.new(menus(has_notices), recordings) catch e { panic("the sample plan is bad: {e}") }
}
