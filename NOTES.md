# Notes

## Rules that always hold
1. I'm never moved to another language without choosing it, by a recording or by an agent.
2. Changing my language doesn't lose my answers.
3. Pressing 0 gets me a person from every menu, and so does staying silent.
4. The keys that I press ahead are used once and in order. Those behind an invalid choice or an ignored key are cleared, and never used.
5. I never wait while a suitable agent is free in my own queue, or at the front desk while it covers me. The agent interrupts the offer, the announcement, or the languages that I hear on hold.
6. I'm never left on a dead line because a recording is missing.
7. If I'm on hold with no language, I'm told the languages, and my language's keys choose it, except under rule 13.
8. An offer never tells me "busy", "not on duty" or "closed" unless that was so when it was worked out.
9. No roster changes my language or my answers, or ends my call.
10. **The first offer.** Only my own key, or the music's end, begins it, and its 2 and 3 are invalid until then, however long they're held. After a failed transfer, a silence or an apology, or if neither my menu nor `not_recorded` can be spoken, I go to hold instead if no agent takes me, and the offer follows the music or `#`.
11. **The announcement.** If it's recorded in my language, it plays whenever I would go to hold, until I've heard all of it, and then never again in that language. It's a prompt of its own with no silence timer, and hold follows. No key cuts it short: each waits, and then works as it does on hold. An agent who interrupts it clears those keys, even a `*`, and if that transfer fails, it plays from its start before my next hold.
12. **A doubled key** never gets me a callback or another language that one press wouldn't have. A key is *doubled* if I press it before the end of a prompt that the same key began. So a held key is doubled if it's the same as the key used just before it, or as one that began an announcement that it waited for. Where a doubled key would book a callback, open the list of other languages or accept one, it's *ignored*, with no apology. Anywhere else it counts.
13. **A dropped 9.** If my last key was a 9 that an apology dropped, a 1, 2 or 3 never chooses or accepts a language until the next prompt has ended. It's an invalid choice in both lists, and on hold with no language. If an agent cuts the apology off and the transfer fails, the next prompt is the one after the failure.

## Other rules
### Keys
- Each language's keys are fixed, whatever is recorded or staffed.
- Any key that a menu doesn't list is an invalid choice, including A to D. The apology is a tone and a message, and then the menu begins again. Invalid choices alone never lead to a person.
- An apology drops every key but 0, which works at once. A 0 that's held is like any other key: it waits its turn, and is cleared along with the rest.
- A prompt that held keys led to was begun by the last one used. One that follows a silence, an apology, music or a failed transfer was begun by no key, and takes every key at once.
- Only a key starts the count of silences again, so a caller who has already been silent twice goes from the offer to hold after one more.

### Menus and languages
- A menu's notice is heard once in each language. If it's missing in a language, the menu counts as not recorded there.
- Each menu names the queue for its 0 and its silence. Before the first menu, that's menu 0's queue.
- A choice that leads back to an earlier menu withdraws that menu's answer, and all the later ones.
- Changing language doesn't bring back skipped menus. A caller's own queue, the one that the menus led to, never changes.
- Hold with no language is all eleven entries of the list and then music, over and over, with no greeting and no silence timer. A key from 1 to 9 does what `*` and that key would, so the caller keeps their queue and their place. Until then, any free agent of their queue takes them, and the transfer says that no language was chosen.

### The offer
- If the caller's language is on duty in the queue that they wait in, the offer opens with `all_busy`, and its other languages are those with a free agent there. Without that recording, the caller goes straight to hold.
- If only other languages are on duty there, even an accepted one, it opens with `not_on_duty` and has them all, busy or free. If nobody is, it opens with `closed`, or failing that `not_on_duty`, and has none.
- Those two offers don't need `all_busy`. With no opening recorded, they're just their options, and 1 still waits. With no options either, the caller goes to hold.
- An option whose recording is missing isn't offered, and its key is invalid. Nor is a callback offered for a withheld number, or after one couldn't be booked.
- 0 or a second silence in the offer means "wait". A caller may wait without limit, even if the helpline is closed.
- The cover and the offer are worked out together, even for a caller who then gets hold: on joining a queue, on choosing a language or otherwise coming back from their list, after music or a failed transfer, and after `#` or an apology in the offer or on hold. In between they stay fixed, along with what each key means, so a silence repeats the same offer, and neither end of the announcement changes it.
- An offered language can be accepted even if its agents are busy, or its free one has just been taken. The caller then waits for either language.
- Accepting a language changes only which agents may answer. Prompts and a callback stay in the caller's own. Accepting another replaces it, and choosing a language with `*` withdraws it.

### Agents and cover
- On duty are the pairs of queue and language in the latest roster, and those of the call's free agents. An agent whose transfer has failed isn't one of those until the server reports them free again.
- If a caller's own queue has nobody on duty and the front desk has somebody, the desk covers them, and they wait in its queue. Otherwise they wait in their own, so they go back once it reopens. They keep their answers, languages and place.
- A caller's own language comes before an accepted one, and within a language their own queue comes before the front desk. A transfer names its agent's queue, and a callback the caller's own.
- A caller isn't transferred while they're in the list of all languages, after `*` or after a 9 on hold.
