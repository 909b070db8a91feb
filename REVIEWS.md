# Reviews

## 2027-01-08, at ae257f2
One bug was found. The inputs are the sample server's.

### Bug: keys held for the announcement accept a language that the caller never chose
A Sesotho caller presses 1 to wait. During the announcement they ask for siSwati with 3 9 1, and since nothing happens, they press it again.

    free 7 health swati
    free 8 health ndebele
    call 1
    keys 1 72
    finished 1
    keys 1 1
    keys 1 391391
    finished 1

- **What it did:** `transfer to agent 8, for health in ndebele, menu 0 = 2`, with no list and no apology.
- **The right answer:** never isiNdebele. Its keys are 9 3, and the caller only pressed siSwati's. SPEC.md says "A caller is never moved to another language without choosing it" (rule 1 in NOTES.md). The ticket has held keys "work as they do on hold", where these reach agent 7 in siSwati. So they do if the caller waits with 0 in place of 1. If rule 8 is to stop that, the caller should be left waiting or in the list.

The last line of NOTES.md permits this, but here it conflicts with rule 1. Two more inputs go wrong in the same way. Each follows `on health zulu`, `on health xhosa`, `call 1`, `keys 1 72`, `finished 1`:
- `keys 1 32` accepts isiXhosa, and begins the announcement. `keys 1 321`, `finished 1` asks for isiXhosa again and then to wait, but accepts isiZulu. `free 8 health xhosa` then gives no instruction, and `free 7 health zulu` transfers in isiZulu. After the same keys on hold, agent 8 takes the caller in isiXhosa.
- `keys 1 1`, `keys 1 312`, `finished 1` asks for isiZulu and then a callback, but accepts isiXhosa and books nothing. `free 8 health xhosa` then transfers in isiXhosa. On hold, the same keys book the callback.

### For the owner to decide
Each of these follows README.md or NOTES.md, but could hurt a caller. The first three begin with `call 1`, `keys 1 72`, `finished 1`, `keys 1 1`, which plays the Sesotho announcement.
1. **An impatient key can end the call.** `keys 1 12`, `finished 1` books a callback and hangs up, though the 2 may have been pressed long before, and to no audible effect.
2. **A held change of language is lost.** `keys 1 *4`, `free 7 health sotho` transfers in Sesotho, though the caller has asked for English. On hold, the \* would have kept that agent away.
3. **Held keys can accept a language that was never announced.** `free 7 health english`, `keys 1 #34`, `finished 1` transfers in English, though the only offer that played had no other languages.
4. **An ignored 3 turns a request for isiXhosa into a callback.** With `free 8 health xhosa`, `call 1`, `keys 1 12`, `finished 1`, `keys 1 *3`, the Afrikaans offer is playing. `keys 1 32` then books a callback and hangs up.
5. **A held 0 can be lost,** as the owner has already decided. `free 1 general zulu`, `call 1`, `keys 1 150`, `finished 1` apologizes for the 5, and then asks the menu.
6. **A language with only its name recorded gets music without end.** `on health english`, `call 1`, `keys 1 93`, and any number of `finished 1`, never says that nobody is on duty, or that \* changes language.

### What else was tried
- Two million random cases from a C caller that saw only the instructions, on plans of up to four menus with missing recordings, rosters, failed transfers and any byte as a key. It checked that no notice or announcement is cut by a key or repeated, no recording is missing, no line goes dead, each transfer has a free agent and answers with no gap, 0 and silence reach a person, and two or three presses book no callback and transfer in no language that one wouldn't. All held.
- 100,000 of those under the address and undefined-behavior sanitizers, with the plan and each list of agents or roster freed straight after use. Nothing was reported.
- A chain of 20,000 menus, keyed in full before pick-up, with the smallest and largest ids. It took 0.3 s, and the transfer had every answer.
- By hand: README.md's example, keys during an apology, an agent who comes free during \*, and cover that begins while the caller keeps pressing 0.
- A copy in which the question also plays before its notice, and the notice again with the question. All 155 claims still proved, and the tests caught it.
