// Rules about several events in a row. Nothing calls these functions. Each makes the real calls,
// and claims that its rule held, so that the rule is proved for every call and every argument.

part of helpline

// **Silence.** From any menu, a caller who is silent twice running gets a person, even if the
// server reports agents in between.
pub fn silence_leads_to_person(take call: Call, agents: List<Agent>) -> ProofOnly<Bool> {
  claim result

  if not call.flow.expects_key() { return proof_only(not is_in_menu(call.flow)) }
  _ = call.handle(:silence(call.turn))
  _ = call.handle(:agents(agents))
  if call.flow.expects_key() {
    _ = call.handle(:finished(call.turn))
    prove call.flow.was_silent and is_in_menu(call.flow)
    _ = call.handle(:silence(call.turn))
  }

  proof_only(is_getting_person(call.flow))
}

// **Doubled keys.** Whichever key began a prompt, held or not, pressing it again while that prompt
// plays takes nothing from the offer, even if the server reports something in between.
pub fn doubled_key_takes_nothing(
  take call: Call,
  first: Event,
  between: Event,
  key: Key,
) -> ProofOnly<Bool> {
  claim result

  spec start = call.flow
  _ = call.handle(first)
  spec began_prompt = last_key_used(start, call.flow) == key
  spec turn = call.turn

  _ = call.handle(between)
  spec is_doubled = began_prompt and call.turn == turn and call.is_playing
  spec before = call.flow

  _ = call.handle(:key(key))
  proof_only(not (is_doubled and took_up_offer(before, call.flow)))
}

// **Language.** On hold with no language, each language's keys choose it, and the caller keeps
// their queue. The exception is a 1, 2 or 3 by itself after a dropped 9.
pub fn language_can_be_chosen_on_hold(take call: Call, language: Language) -> ProofOnly<Bool> {
  claim result

  spec before = call.flow
  spec has_yet_to_choose = before.stage is :holding
    and before.language is none
    and not before.is_apologizing
    and not (before.has_dropped_nine and language is :zulu | :xhosa | :afrikaans)

  if language.page is :second { _ = call.handle(:key('9')) }
  _ = call.handle(:key(language.key))
  proof_only(
    not has_yet_to_choose or (call.flow.language == language and call.flow.queue == before.queue)
  )
}

// **A dropped 9.** If an apology ends between a language's two keys, the second neither chooses nor
// accepts a language while the next prompt plays. The server may make any two reports in between,
// such as an agent who cuts the apology off, and that transfer's failure.
pub fn key_after_dropped_nine_chooses_nothing(
  take call: Call,
  language: Language,
  first: Event,
  second: Event,
) -> ProofOnly<Bool> {
  claim result

  if first is :key(_) or second is :key(_) { return proof_only(true) }
  spec is_nine_dropped = call.flow.is_apologizing and language.page is :second
  spec apology = call.turn

  _ = call.handle(:key('9'))
  _ = call.handle(first)
  spec next_prompt = apology + if destination(call.flow) is none { 1 } else { 2 }
  _ = call.handle(second)
  spec is_in_next_prompt = call.is_playing and call.turn == next_prompt
  spec before = call.flow

  _ = call.handle(:key(language.key))
  spec has_chosen = call.flow.language != before.language or call.flow.accepted != before.accepted
  proof_only(not (is_nine_dropped and is_in_next_prompt and has_chosen))
}
