// When a caller's key has its turn, and whether it counts. A key that arrives is one of these:
// - *dropped*, during an apology, unless it's 0
// - *held*, while the line rings, or a notice or the announcement plays, and then treated as below
// - *ignored*, if it's doubled and would take up the offer
// - *used*, which means that it does what it stands for, or else is an invalid choice
// An ignored key, an invalid choice or a transfer *clears* the keys that are still held.

part of flow

// A key that's waiting its turn.
pub data HeldKey {
  key: Key,
  // What `Flow.is_doubled` said of it when an announcement that it waited for ended.
  was_doubled: Bool = false,
}

// Takes one key, and returns whether the caller moved.
pub fn Flow.press(edit self, key: Key) -> Bool {
  proved require is_consistent(self)
  claim is_consistent(self)
  claim if holds_no_key_back(old self) { holds_no_key_back(self) }
  claim if not result { @stage == old @stage and @prompt_key == old @prompt_key }
  claim if not result and holds_no_key_back(old self) { @is_apologizing == old @is_apologizing }
  claim if old @is_apologizing and key != '0' {
    identical(self, Flow { ..old self, has_dropped_nine: key == '9' })
  }

  claim if is_listening(old self) and holds_no_key_back(old self) {
    if is_ignored(old self, HeldKey { key }) {
      not result and identical(self, Flow { ..old self, has_dropped_nine: false })
    } else {
      result and obeys_key(old self, key, self)
    }
  }

  // Keys arrive one at a time, so those that come during an apology are the rest of a run that has
  // gone wrong. They were meant for menus that the caller never reached.
  is_dropped = @is_apologizing and key != person_key
  var has_moved = false
  if not is_dropped {
    @is_apologizing = false
    @held_keys.push(HeldKey { key })
    has_moved = @use_held_keys()
  }

  // This comes last, since the key that has just been used may have followed a dropped 9.
  @has_dropped_nine = is_dropped and key == second_page_key
  has_moved
}

// Ends what only lasts as long as a prompt. Every way that one ends calls this, apart from a key.
fn Flow.end_prompt(edit self) {
  // A dropped 9 outlasts its apology, and lapses with the next prompt, even if transfers come
  // first.
  if not @is_apologizing { @has_dropped_nine = false }
  @is_apologizing = false

  if @stage is :announcement { @remember_doubled_keys() }
  @prompt_key = none
}

// After a dropped 9, a key that could be a language's second stands for none. With no clock, it
// can't be told from one that's meant by itself.
fn Flow.keyed_language(self, page: Page, key: Key) -> Language? {
  if @has_dropped_nine and language_for(:second, key) is not none { return none }
  language_for(page, key)
}

// A key is doubled if it was pressed before the end of a prompt that the same key began.
fn Flow.is_doubled(self, held: HeldKey) -> Bool { @prompt_key == held.key or held.was_doubled }

// With no clock, a key that slipped can't be told from one that's meant again. So a doubled key
// does nothing where a slip would hang up or change the agent.
fn Flow.ignores(self, held: HeldKey) -> Bool {
  claim if is_consistent(self) { result == is_ignored(self, held) }

  @is_doubled(held) and @would_take_up_offer(held.key)
}

// Held keys outlast `prompt_key`, and what one stands for isn't known until its turn. Only the
// announcement needs this, since no key that waits for a notice can take up the offer.
fn Flow.remember_doubled_keys(edit self) {
  claim @held_keys == held_past_prompt(old self)
  claim if @prompt_key is some(key) { not @held_keys.has(HeldKey { key }) }
  claim identical(self, Flow { ..old self, held_keys: @held_keys })

  for at in 0..@held_keys.size { @held_keys[at].was_doubled = @is_doubled(@held_keys[at]) }
}

// Whether the key would book a callback, open the list of other languages or accept one of them.
fn Flow.would_take_up_offer(self, key: Key) -> Bool {
  match @stage {
    :offer | :holding if key == callback_key => @can_choose_callback()
    :offer | :holding if key == other_language_key => @can_choose_other_language()
    :other_languages(page) =>
      @keyed_language(page, key) is some(language) and @offered.has(language)
    else => false
  }
}

fn Flow.holds_keys(self) -> Bool { @stage is :ringing | :notice | :announcement }

fn Flow.takes_keys(self) -> Bool {
  not @holds_keys() and not @is_apologizing and @stage is not :transferred(_)
}

// Uses the held keys in order, and returns whether it used any. It stops when they run out, and at
// a notice or the announcement, which the rest wait for. It also stops after an invalid key or a
// transfer, and at a key that's ignored. Then it clears the rest, which were meant for somewhere
// that the caller didn't get to.
fn Flow.use_held_keys(edit self) -> Bool {
  proved require is_consistent(self)
  claim takes_in_order(old self, old @held_keys, self) and holds_no_key_back(self)
  claim result == can_use_held_key(old self)
  claim if result {
    obeys_held_keys(old self, self)
  } else {
    identical(self, Flow { ..old self, held_keys: @held_keys })
  }

  // The loop would stop at once, but this spares each held key the cost of setting it up.
  if @holds_keys() { return false }

  var used = 0
  while used < @held_keys.size and @takes_keys() and not @ignores(@held_keys[used]) {
    invariant has_used_keys(old self, @held_keys[..used], self)
    invariant if used > 0 { obeys_held_keys(old self, self) } else { identical(self, old self) }

    key = @held_keys[used].key
    spec start = self
    @use_key(key)
    prove keys_renewed_offer(old self, self)
      == (keys_renewed_offer(old self, start) or renews_offer(press_in(start, key)))
    used += 1
  }

  if @holds_keys() { @held_keys.remove_range(0, used) } else { @held_keys.clear() }
  used > 0
}

fn Flow.use_key(edit self, key: Key) {
  proved require is_consistent(self) and is_listening(self)
  claim is_consistent(self) and @stage is not :ringing and not @was_silent
  claim @held_keys == old @held_keys
  claim tracks_prompt_key(old self, self)
  claim @presses == old @presses + [press_in(old self, key)]
  claim if follows_choices(old self) { follows_choices(self) }
  claim has_suitable_transfer(self)
  claim keeps_reports(old self, self)
  claim if overlooks_no_agent(old self) { overlooks_no_agent(self) }
  claim keys_renewed_offer(old self, self) == renews_offer(press_in(old self, key))
  claim tracks_offer(old self, self, makes_offer_again(old self, false, self))
  claim if old @stage is :languages(_) and old @queue is not none {
    (@stage is :languages(_)) != renews_offer(press_in(old self, key))
  }

  claim if is_hearing_offer(self) { has_fresh_offer(self) }
  claim if has_fresh_offer(old self) { has_fresh_offer(self) }

  // **A person.** This covers a 0 that was held, too.
  claim if key == '0' { is_getting_person(self) } else { skips_no_spoken_menu(old self, self) }

  // **Answers.**
  claim @answers == answers_after(@plan, old @answers, press_in(old self, key))
  claim if is_where_answers_lead(old self) { is_where_answers_lead(self) }
  claim if key == '*' or old @stage is not :question { keeps_progress(old self, self) }

  // **Invalid choices.** One is apologized for, and moves the caller nowhere.
  claim @is_apologizing != is_valid_key(old self, key)
  claim if @is_apologizing { @stage == old @stage }

  // **Consent.**
  claim if took_up_offer(old self, self) { is_offered_key(old self, key) }
  claim accepts_only_keyed_language(old self, key, self)

  // **Callbacks.**
  claim (destination(self) is some(:callback(_)))
    == (old @stage is :offer | :holding
      and key == '2'
      and old @was_offered
      and can_have_callback(old self))

  // **Language.** A list of languages is only reached by the key that asks for it.
  claim if key == '*' {
    @stage is :languages(:first)
  } else if key == '9' and language_page(old self) is not none {
    @stage is :languages(:second)
  } else if @stage is :languages(_) {
    old @stage is :languages(_)
  }

  claim if @stage is :other_languages(_) and old @stage is not :other_languages(_) {
    key == '3' and old @stage is :offer | :holding and @stage is :other_languages(:first)
  }

  @presses = proof_only(@presses + [press_in(self, key)])
  @was_silent = false
  @prompt_key = key
  if not @choose(key) { @is_apologizing = true }
}
