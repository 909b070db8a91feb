// Random helplines, agents and callers. They're drawn from a seed, and not from their types, so
// that the odds can be set to make long calls which reach the later menus and the offer.

import random { Rng }

import ./flow { Agent, Duty }
import ./language { Key, Language }
import ./plan { Choice, Menu, Phrase, Plan, Recording, Target }
import ./test_plans

// There are few of each, so that callers and agents often meet, and an agent is often listed twice.
const queue_count = 2
const agent_count = 3

pub data Setup {
  menus: List<Menu>,
  recordings: List<Recording>,
  can_call_back: Bool,
  has_rosters: Bool,
  // The languages that this caller and the agents speak.
  languages: List<Language>,
}

pub type Step =
  | press(Key)
  | finish
  | silence
  | staff(List<Agent>)
  | roster(List<Duty>)
  | fail_transfer

fn pick<T: Owned + Copy>(edit rng: Rng, items: [T]) -> T { items[rng.below(items.size)] }

fn draw_menu(edit rng: Rng, menu_count: Size) -> Menu {
  var choices = List<Choice>()
  for key in "123456789".bytes {
    if rng.below(10) >= if key <= '3' { 9 } else { 3 } { continue }
    choices.push(Choice {
      key,
      target: if rng.below(4) == 0 {
        :queue(rng.below(queue_count))
      } else {
        :menu(rng.below(menu_count))
      },
    })
  }

  rng.shuffle(edit choices)
  Menu { choices, person_queue: rng.below(queue_count), has_notice: rng.below(3) == 0 }
}

// Each language has anything from every phrase to nothing but its name. Some lack both of the
// openings that only a roster calls for, and half have the announcement.
fn draw_recordings(edit rng: Rng, menu_count: Size) -> List<Recording> {
  var phrases = copy test_plans.phrases
  for id in 0..menu_count {
    phrases.push_unique(:notice(id))
    phrases.push_unique(:question(id))
  }

  test_plans.recordings(_ => {
    percent_missing = pick(edit rng, [0, 0, 0, 10, 10, 20, 50, 100])
    lacks_openings = rng.below(5) == 0
    var recorded = List<Phrase>()
    if rng.below(2) == 0 { recorded.push(:announcement) }
    for phrase in phrases {
      if lacks_openings and phrase is :not_on_duty | :closed { continue }
      if rng.below(100) >= percent_missing { recorded.push(phrase) }
    }

    recorded
  })
}

// This favors the two whose keys are also the offer's, where a doubled key matters.
fn draw_language(edit rng: Rng) -> Language {
  if rng.below(4) == 0 { return pick(edit rng, [Language.xhosa, :afrikaans]) }
  pick(edit rng, Language.all)
}

pub fn Setup.draw(edit rng: Rng) -> Setup {
  menu_count = 1 + rng.below(5)
  Setup {
    menus: List.filled_by(menu_count, _ => draw_menu(edit rng, menu_count)),
    recordings: draw_recordings(edit rng, menu_count),
    can_call_back: rng.below(4) > 0,
    has_rosters: rng.below(3) > 0,
    languages: List.filled_by(3, _ => draw_language(edit rng)),
  }
}

pub fn Setup.plan(self) -> Plan {
  Plan.new(@menus, @recordings) catch e { panic("a generated plan is bad: {e}") }
}

pub fn Setup.draw_agents(self, edit rng: Rng) -> List<Agent> {
  count = rng.below(5)
  List.filled_by(count, _ => Agent {
    id: rng.below(agent_count),
    queue: rng.below(queue_count),
    language: pick(edit rng, @languages),
  })
}

fn Setup.draw_roster(self, edit rng: Rng) -> List<Duty> {
  @draw_agents(edit rng).map(agent => Duty { queue: agent.queue, language: agent.language })
}

// Some servers have no roster, and some only get their first during the call.
pub fn Setup.draw_first_roster(self, edit rng: Rng) -> List<Duty>? {
  if @has_rosters and rng.below(4) > 0 { @draw_roster(edit rng) } else { none }
}

fn Setup.draw_language_keys(self, edit rng: Rng) -> List<Key> {
  language = pick(edit rng, @languages)
  if language.page is :first { [language.key] } else { ['9', language.key] }
}

// One key, or the few that change or accept a language.
pub fn Setup.draw_keys(self, edit rng: Rng) -> List<Key> {
  match rng.below(13) {
    0 => [u8('*')] + @draw_language_keys(edit rng)
    1 | 2 => [u8('3')] + @draw_language_keys(edit rng)
    3 => @draw_language_keys(edit rng)
    4 => [pick(edit rng, "0*#".bytes)]
    5 => [pick(edit rng, "456789AD".bytes)]
    // From the offer, these can lead through two announcements.
    6 => [u8('1'), '*'] + @draw_language_keys(edit rng) + ['1', pick(edit rng, "123".bytes)]
    else => [pick(edit rng, "123".bytes)]
  }
}

// Most callers begin by choosing a language, and some ask for a person or do nothing.
pub fn Setup.draw_first_keys(self, edit rng: Rng) -> List<Key> {
  match rng.below(10) {
    0 => []
    1 => ['0']
    else => @draw_language_keys(edit rng)
  }
}

// The keys of a caller who knows the menus: a language, and then a choice from each menu in turn.
pub fn Setup.draw_route(self, edit rng: Rng) -> List<Key> {
  var keys = @draw_language_keys(edit rng), target = Target.menu(0)
  while keys.size < 12 and target is :menu(id) and not @menus[id].choices.is_empty() {
    choice = pick(edit rng, @menus[id].choices)
    keys.push(choice.key)
    target = choice.target
  }

  keys
}

pub fn Setup.draw_steps(self, edit rng: Rng) -> List<Step> {
  var steps = @draw_first_keys(edit rng).map(key => Step.press(key))
  while steps.size < 66 {
    if @has_rosters and rng.below(10) == 0 { steps.push(:roster(@draw_roster(edit rng))) }
    match rng.below(13) {
      0..=2 => steps.push(:finish)
      3 | 4 => steps.push(:silence)
      5 => steps.push(:staff(@draw_agents(edit rng)))
      6 | 7 => steps.push(:fail_transfer)
      // The offered agents are taken just as the caller accepts one.
      8 => {
        steps += [Step.press('3'), :staff([]), :finish]
        steps += @draw_language_keys(edit rng).map(key => Step.press(key))
      }
      // An apology ends between a language's two keys.
      9 if rng.below(2) == 0 => {
        steps += @draw_keys(edit rng).map(key => Step.press(key))
        steps += [Step.press('A'), :press('9'), :finish, :press(pick(edit rng, "123".bytes))]
      }
      else => steps += @draw_keys(edit rng).map(key => Step.press(key))
    }
  }

  steps
}
