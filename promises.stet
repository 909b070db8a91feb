// What `Call.handle` promises of any one event, a function for each rule. `before` and `after` are
// the call on either side of the event, and `result` is what the server was told. What's true of a
// call at all times is claimed under its type, in helpline.stet. Nothing here runs.

part of helpline

spec fn ends_prompt(before: Call, event: Event) -> Bool { event == :finished(before.turn) }

spec fn ends_announcement(before: Call, event: Event) -> Bool {
  ends_prompt(before, event) and before.flow.stage is :announcement
}

spec fn is_ignored_key(before: Call, event: Event) -> Bool {
  event is :key(key) and not before.flow.is_apologizing and is_ignored(before.flow, HeldKey { key })
}

// Where the transfer was to, if this event says that it failed.
spec fn failed_transfer(before: Call, event: Event) -> Destination? {
  if event == :transfer_failed(before.turn) { destination(before.flow) } else { none }
}

// **Instructions.** The server is told of every move, and never has two prompts playing, or one
// during a transfer. Only the last instruction can be a prompt or a transfer, so the other rules
// look at just that one.
spec fn instructs_server(before: Call, event: Event, after: Call, result: [Instruction]) -> Bool {
  was_playing = before.is_playing and not ends_prompt(before, event)
  tells_every_move = if result.last() is some(last) {
    after.turn == before.turn + 1
      and result[..result.size - 1]
        == (if was_playing { [Instruction.stop(before.turn)] } else { [] })
      and match last {
        :play(prompt) =>
          prompt.turn == after.turn and after.is_playing and after.flow.stage is not :transferred(_)
        :transfer(transfer) => transfer.turn == after.turn
          and not after.is_playing
          and after.flow.stage == :transferred(transfer.handover)
        :stop(_) => false
      }
  } else {
    after.turn == before.turn
      and after.is_playing == was_playing
      and after.flow.stage == before.flow.stage
      and after.flow.is_apologizing == before.flow.is_apologizing
  }

  records_sounds = after.played
    == if result.last() is some(:play(prompt)) {
      before.played + prompt.sounds
    } else {
      before.played
    }

  // Nothing follows a transfer, unless it fails.
  ends_at_transfer = if before.flow.stage is :transferred(_) {
    result.is_empty() == (failed_transfer(before, event) is none)
  }

  tells_every_move and records_sounds and ends_at_transfer
}

// **Late reports.** One about another turn changes nothing.
spec fn ignores_late_reports(
  before: Call,
  event: Event,
  after: Call,
  result: [Instruction],
) -> Bool {
  if event is :finished(turn) | :silence(turn) | :transfer_failed(turn) and turn != before.turn {
    result.is_empty() and identical(after, before)
  }
}

// **No dead line.**
spec fn leaves_no_dead_line(
  before: Call,
  event: Event,
  after: Call,
  result: [Instruction],
) -> Bool {
  begins_at_pick_up = if event is :answered { after.flow.stage is not :ringing }

  // Each prompt can be played, and has a silence timer if it's a menu. The languages and options
  // that it announces are those that can be chosen.
  has_usable_prompt = if result.last() is some(:play(prompt)) {
    is_playable(after.flow, prompt.sounds)
      and prompt.expects_key == is_in_menu(after.flow)
      and announces_listed_languages(after.flow, prompt.sounds)
      and explains_stage(after.flow, prompt.sounds)
  }

  // An apology ends with its prompt. If there's no longer an offer to make, the announcement may be
  // next. If cover begins then, the front desk may take the caller at once.
  goes_on_after_apology = if ends_prompt(before, event) and before.flow.is_apologizing {
    is_listening(after.flow)
      or after.flow.stage is :announcement
      or (after.flow.is_covered and not before.flow.is_covered and is_getting_person(after.flow))
  }

  begins_at_pick_up and has_usable_prompt and goes_on_after_apology
}

// **Language.**
spec fn keeps_language(before: Call, event: Event, after: Call, result: [Instruction]) -> Bool {
  // What the caller hears, and whom they reach, follow from what they chose.
  follows_choice = match result.last() {
    some(:play(prompt)) => is_in_own_language(after.flow, prompt.sounds)
    some(:transfer(transfer)) => suits_caller(after.flow, transfer.handover)
    some(:stop(_)) | none => true
  }

  // Without a key, nothing but the pick-up takes a caller to a list of languages, where a key that
  // was meant for something else would choose one. Hold only has the list if they've chosen none.
  opens_no_list = match stage_before_keys(before.flow, after.flow) {
    :languages(_) => before.flow.stage is :ringing | :languages(_)
    :other_languages(_) => before.flow.stage is :other_languages(_)
    else => true
  }

  // Wherever a language can be chosen, 9 leads to the last three.
  has_second_page = if event is :key('9')
      and is_listening(before.flow)
      and language_page(before.flow) is not none {
    after.flow.stage is :languages(:second)
  }

  follows_choice and opens_no_list and has_second_page
}

// **Menus and answers.**
spec fn keeps_menus_and_answers(before: Call, event: Event, after: Call) -> Bool {
  // Only a menu that can't be spoken is skipped, and the offer never takes its place.
  skips_no_menu = if event is not :key('0') | :silence(_) and before.flow.held_keys.is_empty() {
    skips_no_spoken_menu(before.flow, after.flow)
  }

  // Nothing is lost by asking for the languages, by choosing one, or by an event that uses no key.
  changes_language = event is :key(key) and (key == '*' or language_page(before.flow) is not none)
  loses_nothing = if changes_language or count_used_keys(before.flow, after.flow) == 0 {
    keeps_progress(before.flow, after.flow)
  }

  skips_no_menu and loses_nothing
}

// **A person.**
spec fn leads_to_person(before: Call, event: Event, after: Call, result: [Instruction]) -> Bool {
  // 0 works in every menu, on hold, and during an apology.
  by_key = if event is :key('0') and before.flow.stage is not :ringing | :notice | :transferred(_) {
    is_getting_person(after.flow)
  }

  // The first silence repeats the menu, and the second leads to a person. Only a key starts the
  // count again.
  by_silence = if event == :silence(before.turn) and is_in_menu(before.flow) {
    after.flow.was_silent
      and not result.is_empty()
      and if before.flow.was_silent {
        is_getting_person(after.flow)
      } else {
        is_in_menu(after.flow) and after.flow.stage == before.flow.stage
      }
  } else {
    after.flow.was_silent
      == (before.flow.was_silent and count_used_keys(before.flow, after.flow) == 0)
  }

  // After a failed transfer, the caller is never sent straight back to what has just failed.
  failed = failed_transfer(before, event)
  after_failure = if failed is not none {
    is_getting_person(after.flow) and destination(after.flow) != failed
  }

  by_key and by_silence and after_failure
}

// The keys that may have their turn in this event. A new one goes behind those that are held,
// unless an apology drops it.
spec fn keys_in_line(before: Call, event: Event) -> [HeldKey] {
  if event is :key(key) and (key == '0' or not before.flow.is_apologizing) {
    return before.flow.held_keys + [HeldKey { key }]
  }

  if ends_announcement(before, event) {
    held_past_prompt(before.flow)
  } else {
    before.flow.held_keys
  }
}

// **Keys ahead.**
spec fn uses_keys_in_order(before: Call, event: Event, after: Call, result: [Instruction]) -> Bool {
  // During an apology, only 0 counts.
  drops_key = if event is :key(key) and key != '0' and before.flow.is_apologizing {
    result.is_empty()
  }

  // In a menu or on hold, a key is used at once.
  uses_key_at_once = if event is :key(key)
      and is_listening(before.flow)
      and not is_ignored_key(before, event) {
    after.flow.presses == before.flow.presses + [press_in(before.flow, key)]
  }

  takes_in_order(before.flow, keys_in_line(before, event), after.flow)
    and stops_at_invalid_key(before.flow, after.flow)
    and drops_key
    and uses_key_at_once
}

// **Doubled keys.**
spec fn ignores_doubled_key(
  before: Call,
  event: Event,
  after: Call,
  result: [Instruction],
) -> Bool {
  keys = keys_in_line(before, event)

  // One that would take up the offer does nothing at all.
  does_nothing = if is_ignored_key(before, event) { result.is_empty() and identical(after, before) }

  // The only other key that can be ignored is one that waited for the announcement.
  ignores_no_other = if is_listening(after.flow)
      and count_used_keys(before.flow, after.flow) < keys.size {
    ends_announcement(before, event) or is_ignored_key(before, event)
  }

  // The key that began a prompt is remembered for as long as the prompt plays.
  knows_prompt_key = if not result.is_empty() {
    tracks_prompt_key(before.flow, after.flow)
  } else if after.is_playing {
    after.flow.prompt_key == before.flow.prompt_key
  }

  does_nothing
    and uses_no_doubled_key(before.flow, keys, after.flow)
    and ignores_no_other
    and knows_prompt_key
}

// **A dropped 9.**
spec fn remembers_dropped_nine(
  before: Call,
  event: Event,
  after: Call,
  result: [Instruction],
) -> Bool {
  // It's remembered through the apology, any transfers, and the next prompt.
  is_remembered = if event is :key(key) {
    before.flow.is_apologizing and key == '9'
  } else {
    before.flow.has_dropped_nine
      and (before.flow.is_apologizing
        or not before.is_playing
        or (after.is_playing and result.is_empty()))
  }

  chooses_nothing = if event is :key('1'..='3') and before.flow.has_dropped_nine {
    after.flow.language == before.flow.language and after.flow.accepted == before.flow.accepted
  }

  after.flow.has_dropped_nine == is_remembered and chooses_nothing
}

// **Notices and the announcement.**
spec fn plays_messages_in_full(
  before: Call,
  event: Event,
  after: Call,
  result: [Instruction],
) -> Bool {
  // One counts as heard once it has played to its end, and so never plays again.
  is_announcement_over = ends_announcement(before, event)
  counts_as_heard = every recording: Recording {
    after.flow.heard_in_full.has(recording)
      == (before.flow.heard_in_full.has(recording)
        or (ends_prompt(before, event)
          and before.flow.stage is :notice | :announcement
          and before.flow.language == recording.language
          and recording.phrase
            == if is_announcement_over { :announcement } else { :notice(before.flow.menu) }))
  }

  // Music never comes before all of the announcement, and it never comes again.
  plays_once = if result.last() is some(:play(prompt)) {
    plays_announcement_once(after.flow, prompt.sounds)
  }

  // Nothing but a free agent cuts it short, and hold follows it.
  is_not_cut_short = if before.flow.stage is :announcement and not result.is_empty() {
    is_announcement_over or event is :agents(_)
  }

  leads_to_hold = if is_announcement_over { stage_before_keys(before.flow, after.flow) is :holding }

  counts_as_heard and plays_once and is_not_cut_short and leads_to_hold
}

// **No needless wait.** `Call` claims that it overlooks no free agent, and this says who they are.
spec fn follows_free_agents(
  before: Call,
  event: Event,
  after: Call,
  result: [Instruction],
) -> Bool {
  // They're those of the latest report, less every entry of an agent to whom a transfer has failed
  // since.
  knows_agents = if event is :agents(agents) {
    after.flow.free_agents == agents
  } else if failed_transfer(before, event) is some(:agent(id)) {
    after.flow.free_agents == before.flow.free_agents.filter(agent => agent.id != id)
  } else {
    after.flow.free_agents == before.flow.free_agents
  }

  // A report of agents only interrupts a caller who is waiting, and only to put them through.
  only_transfers = if event is :agents(_) and not result.is_empty() {
    awaits_agent(before.flow) and destination(after.flow) is some(:agent(_))
  }

  knows_agents and only_transfers
}

// **The roster.** It replaces the last one, and undoes no choice. It gives no instruction, so it
// doesn't move the caller either.
spec fn follows_roster(before: Call, event: Event, after: Call, result: [Instruction]) -> Bool {
  :roster(roster) = event else return after.flow.roster == before.flow.roster
  result.is_empty()
    and after.flow.roster == roster
    and after.flow.language == before.flow.language
    and after.flow.accepted == before.flow.accepted
    and after.flow.answers == before.flow.answers
}

// **Cover and the offer.**
spec fn makes_true_offer(before: Call, event: Event, after: Call, result: [Instruction]) -> Bool {
  // They go by who was on duty and free when they were worked out.
  is_made_again = makes_offer_again(before.flow, ends_prompt(before, event), after.flow)

  // What the offer says of the staff is so, unless a silence is repeating it.
  is_repeated = event is :silence(_) and is_hearing_offer(before.flow)
  is_true = if result.last() is some(:play(prompt)) {
    has_right_opening(after.flow, prompt.sounds)
      and (is_repeated or tells_truth(after.flow, prompt.sounds))
  }

  // Only a failed booking takes the callback away, and nothing brings it back.
  keeps_callback = after.flow.can_call_back
    == (before.flow.can_call_back and failed_transfer(before, event) is not some(:callback(_)))

  tracks_offer(before.flow, after.flow, is_made_again) and is_true and keeps_callback
}

// Whether the caller pressed this key after their first offer had begun, and it isn't doubled. It's
// either this event, or one that waited for the announcement.
spec fn consents_by(before: Call, event: Event, key: Key) -> Bool {
  has_offer(before.played)
    and before.flow.prompt_key != key
    and if ends_announcement(before, event) {
      before.flow.held_keys.has(HeldKey { key })
    } else {
      event == :key(key)
    }
}

// **Consent.** A callback or another language is only taken by its own key, once it's been offered.
spec fn needs_consent(before: Call, event: Event, after: Call, result: [Instruction]) -> Bool {
  for_callback = if destination(after.flow) is some(:callback(_)) and not result.is_empty() {
    consents_by(before, event, '2')
  }

  for_language = if after.flow.accepted is some(language) and before.flow.accepted != language {
    consents_by(before, event, language.key)
      and (ends_announcement(before, event)
        or (before.flow.stage is :other_languages(_) and is_listed(before.flow, language)))
  }

  by_offered_key = if event is :key(key) and took_up_offer(before.flow, after.flow) {
    is_offered_key(before.flow, key)
  }

  // Only the caller's own key, or the music's end, begins their first offer, and no key is held
  // then.
  ends_music =
    ends_prompt(before, event) and before.flow.stage is :holding and not before.flow.is_apologizing
  for_first_offer = if has_offer(after.played) and not has_offer(before.played) {
    after.flow.held_keys.is_empty() and (count_used_keys(before.flow, after.flow) > 0 or ends_music)
  }

  for_callback and for_language and by_offered_key and for_first_offer
}
