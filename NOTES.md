# Notes

## Open questions
- Should a 9 that came just before an apology also make the next 1, 2 or 3 invalid? That's a 9 which was itself the invalid choice, or was cleared behind one. Today it doesn't: the owner's rule names a 9 pressed during the apology, and this caller has heard all of it between their two keys.

## Rules that always hold
1. I'm never moved to another language without choosing it, by a recording or by an agent.
2. The keys that I press ahead are used once and in order, and are cleared after an invalid choice or an ignored key.
3. Pressing 0 gets me a person from every menu.
4. If I stay silent, I get a person too.
5. Changing my language doesn't lose my answers.
6. I never wait while a suitable agent is free in my own queue, or at the front desk while it covers me.
7. I'm never left on a dead line because a recording is missing.
8. Pressing a key twice, before the prompt that it began has ended, never gets me a callback or another language from the offer that one press wouldn't have.
9. If I'm on hold with no language, I'm told the languages, and my language's keys choose it.
10. Hearing them on hold never makes me wait while an agent in my queue is free.
11. An offer never tells me "busy", "not on duty" or "closed" unless that was so when it was worked out.
12. No roster changes my language or my answers, or ends my call.
13. No key of mine cuts the announcement short.
14. If the announcement is recorded in my language, I get no hold music until I've heard all of it.
15. Once I've heard all of it in a language, I never hear it in that language again.
16. No key that I pressed behind an ignored one during the announcement is ever used.
17. If an apology drops the 9 of a language's two keys and then ends, the second never chooses a language while the next prompt plays.
18. Only my own key, or the music's end, begins my first offer.

## Other rules
- The languages are the eleven spoken official ones. Their keys are fixed, whatever is recorded or staffed.
- Any key that a menu doesn't list is an invalid choice, including A to D. The apology is a tone and a message, and then the menu begins again. Invalid choices alone never lead to a person.
- A 0 that's pressed during a notice waits its turn, like any other key.
- A held 0 is cleared with the rest after an invalid choice or an ignored key. One that's pressed during the apology works at once.
- If the last key pressed during an apology was 9, and the next prompt lists languages, a 1, 2 or 3 that's the caller's next key is an invalid choice while that prompt plays. That goes for both lists and for hold with no language, where it's an exception to rule 9. If an agent cuts the apology off and the transfer fails, the next prompt is the one after the failure.
- A menu's notice is heard once in each language. If it's missing in a language, the menu counts as not recorded there.
- Each menu names the queue for its 0 and its silence. Before the first menu, that's menu 0's queue.
- A choice that leads back to an earlier menu withdraws that menu's answer, and all the later ones.
- A caller who is sent to a person because neither their menu nor `not_recorded` can be spoken hears a stretch of music before the offer, so that keys meant for the menu don't answer it.
- Changing language doesn't bring back skipped menus. A caller's own queue, the one that the menus led to, never changes.
- A caller whose language has no free agent waits, without limit, even if the helpline is closed, and is never given a language that they didn't choose.
- An option whose recording is missing isn't offered, and its key is invalid.
- A call's first offer never comes straight after a failed transfer, a silence or an apology. The caller goes to hold instead, unless a suitable agent is free, and the offer follows the music or `#`.
- The offer's 2 and 3 are invalid until it has first begun to play, so a key that was pressed before then never books a callback or accepts a language, however long it's held.
- A caller stays in the queue during the offer, and an agent who comes free interrupts it. While they're changing language with `*`, or have pressed 9 on hold to choose one, they aren't transferred.
- 0 or a second silence in the offer means "wait". The offer comes round again after each stretch of music, and its keys work on hold too.
- Only a key starts the count of silences again, so a caller who has already been silent twice goes from the offer to hold after one more.
- The cover and the offer are worked out together, even for a caller who then gets hold: on joining a queue, on choosing a language or otherwise coming back from their list, after music or a failed transfer, and after `#` or an apology in the offer or on hold. In between they stay fixed, along with what each key means, so a silence repeats the same offer.
- An offered language can be accepted even if its agents are busy, or its free one has just been taken. The caller then waits for either language, and their own is preferred.
- Accepting a language changes only which agents may answer. Prompts and a callback stay in the caller's own. Accepting another replaces it, and choosing a language with `*` withdraws it.
- No callback is offered for a withheld number, or after one couldn't be booked.
- After a failed transfer, that agent is passed over until the server reports them free again. Until then they only count as on duty if the roster has their pair.
- On duty are the pairs of queue and language in the latest roster, and those of the call's free agents. A call that has had no roster takes every pair to be on duty.
- If a caller's own queue has nobody on duty and the front desk (menu 0's queue for a person) has somebody, the desk covers them, and they wait in its queue. Otherwise they wait in their own, so they go back once it reopens. They keep their answers, languages and place.
- A suitable free agent of either queue takes a covered caller at once. Their own language comes before an accepted one, and within a language their own queue comes first. A transfer names its agent's queue, and a callback the caller's own.
- If the caller's language is on duty in the queue that they wait in, the offer opens with `all_busy`, and its other languages are those with a free agent there. Without that recording, the caller goes straight to hold.
- If only other languages are on duty there, even an accepted one, it opens with `not_on_duty` and has them all, busy or free. If nobody is, it opens with `closed`, or failing that `not_on_duty`, and has none.
- Those two offers don't need `all_busy`. With no opening recorded, they're just their options, and 1 still waits. With no options either, the caller goes to hold.
- Whenever a caller would go to hold, `announcement` plays first, if it's recorded in their own language and they haven't heard it to its end in that language. It's a prompt of its own with no silence timer, and hold follows. Neither its start nor its end has the offer worked out.
- Every key waits for the announcement's end, even 0 and `*`, and then works as it does on hold, the offer's keys included.
- A suitable agent who comes free interrupts the announcement (rule 6), and that clears the held keys, even a `*`. If the transfer fails, it plays from its start before the next hold.
- A held key is doubled if it's the one that began an announcement that it waited for, whatever came between, or if it's the same as the key that was used just before it. Where it would book a callback, open the list of other languages or accept one, it's ignored (rule 8), and all the keys held behind it are cleared, even 0 and `*`, with no apology. The keys ahead of it still count.
