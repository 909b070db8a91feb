# Reviews

## 2027-01-08, at ae257f2
One bug was found. The inputs are the sample server's.

### Bug: keys held for the announcement accept a language that the caller never chose
A Sesotho caller presses 1 to wait. During the announcement they ask for siSwati with 3 9 1, and since nothing happens, they press it again.

    free 7 health swati
    free 8 health ndebele
    call 1
    keys 1 72
    finished 1
    keys 1 1
    keys 1 391391
    finished 1

- **What it did:** `transfer to agent 8, for health in ndebele, menu 0 = 2`, with no list and no apology.
- **The right answer:** never isiNdebele. Its keys are 9 3, and the caller only pressed siSwati's. SPEC.md says "A caller is never moved to another language without choosing it" (rule 1 in NOTES.md). The ticket has held keys "work as they do on hold", where these reach agent 7 in siSwati. So they do if the caller waits with 0 in place of 1. If rule 8 is to stop that, the caller should be left waiting or in the list.

The last line of NOTES.md permits this, but here it conflicts with rule 1. Two more inputs go wrong in the same way. Each follows `on health zulu`, `on health xhosa`, `call 1`, `keys 1 72`, `finished 1`:
- `keys 1 32` accepts isiXhosa, and begins the announcement. `keys 1 321`, `finished 1` asks for isiXhosa again and then to wait, but accepts isiZulu. `free 8 health xhosa` then gives no instruction, and `free 7 health zulu` transfers in isiZulu. After the same keys on hold, agent 8 takes the caller in isiXhosa.
- `keys 1 1`, `keys 1 312`, `finished 1` asks for isiZulu and then a callback, but accepts isiXhosa and books nothing. `free 8 health xhosa` then transfers in isiXhosa. On hold, the same keys book the callback.

### For the owner to decide
Each of these follows README.md or NOTES.md, but could hurt a caller. The first three begin with `call 1`, `keys 1 72`, `finished 1`, `keys 1 1`, which plays the Sesotho announcement.
1. **An impatient key can end the call.** `keys 1 12`, `finished 1` books a callback and hangs up, though the 2 may have been pressed long before, and to no audible effect.
2. **A held change of language is lost.** `keys 1 *4`, `free 7 health sotho` transfers in Sesotho, though the caller has asked for English. On hold, the \* would have kept that agent away.
3. **Held keys can accept a language that was never announced.** `free 7 health english`, `keys 1 #34`, `finished 1` transfers in English, though the only offer that played had no other languages.
4. **An ignored 3 turns a request for isiXhosa into a callback.** With `free 8 health xhosa`, `call 1`, `keys 1 12`, `finished 1`, `keys 1 *3`, the Afrikaans offer is playing. `keys 1 32` then books a callback and hangs up.
5. **A held 0 can be lost,** as the owner has already decided. `free 1 general zulu`, `call 1`, `keys 1 150`, `finished 1` apologizes for the 5, and then asks the menu.
6. **A language with only its name recorded gets music without end.** `on health english`, `call 1`, `keys 1 93`, and any number of `finished 1`, never says that nobody is on duty, or that \* changes language.

### What else was tried
- Two million random cases from a C caller that saw only the instructions, on plans of up to four menus with missing recordings, rosters, failed transfers and any byte as a key. It checked that no notice or announcement is cut by a key or repeated, no recording is missing, no line goes dead, each transfer has a free agent and answers with no gap, 0 and silence reach a person, and two or three presses book no callback and transfer in no language that one wouldn't. All held.
- 100,000 of those under the address and undefined-behavior sanitizers, with the plan and each list of agents or roster freed straight after use. Nothing was reported.
- A chain of 20,000 menus, keyed in full before pick-up, with the smallest and largest ids. It took 0.3 s, and the transfer had every answer.
- By hand: README.md's example, keys during an apology, an agent who comes free during \*, and cover that begins while the caller keeps pressing 0.
- A copy in which the question also plays before its notice, and the notice again with the question. All 155 claims still proved, and the tests caught it.

## 2027-01-08, at 68d4c1a
A second review of the same code, so the bug above still stands. One more was found. The inputs are the sample server's, built with `release`.

### Bug: a caller whose menu can't be spoken gets the offer with no music, and their menu key hangs up
This needs a language that has the offer, but lacks both a menu and `not_recorded`. The sample plan has none, so take Tshivenda's `not_recorded` out of a copy of it. A Tshivenda caller keys 1 and 2 for a lost card, and a transfer fails between the two, as it does when two calls are sent to one agent.

    free 7 payments venda
    call 1
    keys 1 92
    finished 1
    keys 1 1
    failed 1
    keys 1 2

- **What it did:** it played the offer straight after the failure. The 2 then booked a callback for payments, which hangs up.
- **The right answer:** music after the failure, and no callback. NOTES.md says that this caller "hears a stretch of music before the offer, so that keys meant for the menu don't answer it", and README.md's "Menus" that "the offer isn't the next prompt". Without `free` and `failed`, the same keys get music and then the apology.

The music is also skipped with nobody free. `call 1`, `keys 1 9212`, `finished 1`, `finished 1` plays the apology and then the offer, and a caller who tries their 2 again books a callback. Commit e15b800 meant the offer to follow that apology, so there it may be NOTES.md that's wrong.

### For the owner to decide
These are on the unchanged sample plan. Each follows README.md or NOTES.md, but could hurt a caller.
1. **An apology that ends between two keys changes what they mean.** The first is dropped, and the second is used alone. It's not called a bug only because, with no clock, the second key could be a fresh choice.
   - 9 1 for siSwati gives isiZulu. `free 7 health zulu`, `free 8 health swati`, `call 1`, `keys 1 82`, `finished 1`, `keys 1 34` begins the apology. `keys 1 9`, `finished 1`, `keys 1 1` then transfers in isiZulu.
   - So it does at the greeting, where the apology is just a short tone: `call 1`, `keys 1 94`, `keys 1 9`, `finished 1`, `keys 1 1`.
   - \* 2 for isiXhosa books a callback: `call 1`, `keys 1 12`, `finished 1`, `keys 1 5*`, `finished 1`, `keys 1 2`. So does 3 2.
2. **A failed transfer turns a 2 into a callback.** `free 8 health xhosa`, `call 1`, `keys 1 12`, `finished 1`, `keys 1 3` lists isiXhosa. After `free 7 health zulu` and `failed 1`, the 2 for isiXhosa hangs up. So does a doubled 2 for health, if a transfer fails between the presses.
3. **So does a key that just misses the second silence.** After `call 1`, `keys 1 1`, `finished 1`, `silence 1`, `silence 1`, a 2 for health books a callback for the general queue, with no answers. A late 2 for isiXhosa in the list of other languages books one too.
4. **An ignored key can lead to the wrong language with no announcement,** which matters to whoever fixes the first review's bug. With `on health afrikaans`, `free 7 health zulu`, `call 1`, `keys 1 82`, `finished 1`, the keys `331` ask for Afrikaans and then to wait, but transfer in isiZulu.
5. **The sample server can't free a bilingual agent in one step.** With an isiZulu and an English caller waiting for health, `free 7 health zulu`, `free 7 health english` sends both to agent 7. A real server has to report all of an agent's pairs together.

### What else was tried
- The `release` build, which passed, and printed every transcript exactly.
- 300 random days on all 16 lines (518,000 commands), with four queues, rosters, cover, accepted and changed languages, and failed transfers. In 26,000 transfers nobody was overtaken, sent to a taken or unsuitable agent, or left waiting while a suitable one was free.
- `helpline_TRY` with five kinds of bad event, and with 5,000 memory limits. Each call stopped cleanly or ended in the right place.
- 2,000 calls that were moved in memory and handed to a new thread at each step. All ended in the right place.
- One call of 15 million events on hold and in the offer. Its memory didn't grow.
- Reporting 500 agents to 2,000 waiting calls took 6 ms. A plan of 500 menus costs each call 0.4 ms and 750 KB, and keying ahead through 50,000 menus with notices took 1.1 s.
