# Helpline
The call flow of a South African helpline that answers in eleven languages, as a library for a phone server in C. The server reports keys, finished prompts, silence, free agents and who is on duty. The library answers with **play**, **stop** and **transfer** instructions. The server keeps the audio, the lines and the timers.

## Try it
hosts/c/server.c is a pretend phone server, which reads events and prints what it would do. Its commands are listed at its top, and its menus are in hosts/c/sample_plan.h.

    stet build --lib c helpline.stet -o dist/c
    cc -iquote dist/c hosts/c/server.c dist/c/helpline_rt.c dist/c/libhelpline.a -pthread -o dist/server
    printf '%s\n' 'free 7 health english' 'call 1' 'keys 1 12' 'finished 1' 'keys 1 34' | dist/server

This caller chooses isiZulu, presses 2 for health during the notice, finds nobody free, and accepts English. The last line is:

    line 1: transfer to agent 7, for health in english, menu 0 = 2

test/transcripts/ has longer calls. To ship the library, build it with `release` in place of `build`.

## What a caller can press
| Where | Keys |
|-|-|
| Any menu, and on hold | **0** a person, **\*** change language, **#** hear it again |
| A list of languages | **1** isiZulu, **2** isiXhosa, **3** Afrikaans, **4** English, **5** Sepedi, **6** Setswana, **7** Sesotho, **8** Xitsonga, **9 1** siSwati, **9 2** Tshivenda, **9 3** isiNdebele |
| Your own menus | **1** to **9**, each leading to a menu or a queue |
| The offer, when nobody is free | **1** wait, **2** a callback, **3** the list of other languages that have a free agent, or of all those on duty if the caller's own isn't |

A key cuts a menu short. A menu may have a notice that has to be heard in full, and keys wait until it's over. One silence repeats the menu, and a second leads to a person.

The offer's 2 and 3 can't be pressed ahead of the first offer, and only the caller's own key or the music's end begins that. After a failed transfer, a silence or an apology, a caller who hasn't had an offer goes to hold, and gets it after the music or #.

An apology drops every key but 0. If the last was a 9, and a list of languages plays next, a 1, 2 or 3 that's the caller's next key is an invalid choice until that list has ended.

While the prompt that a key began is still playing, that same key doesn't book a callback, open the list of other languages or accept one of them, on hold or anywhere else. Where it would have, it does nothing, and the prompt plays on. If held keys led to the prompt, the last one used began it. A prompt that no key led to, such as one after a silence, an apology, music or a failed transfer, takes every key at once. The library has no clock, so this has a limit: a different stray key still counts, and a caller who does mean the same key again has to let the prompt end.

If `announcement` is recorded in a caller's language, it plays before their first hold in that language, with no silence timer. Every key waits until it's over, even 0 and \*, and then works as it does on hold. The rule above goes for those keys too, so a caller whose 2 began the announcement can't book a callback until it has ended. If one of them is ignored, all those behind it are cleared, even 0 and \*. A suitable agent who comes free doesn't wait for the announcement. If that transfer fails, it plays from its start before the next hold.

A caller on hold with no language hears all eleven entries of the list and then music, over and over, with no greeting and no silence timer. A key from 1 to 9 does what \* and that key would, so they keep their queue and their place, and aren't asked the menus. Until they press one of those or \*, any free agent of their queue takes them at once, and the transfer says that no language was chosen.

If the server reports a roster, the offer says whether the caller's language is busy or not on duty, or the helpline is closed. The front desk, which is menu 0's `person_queue`, then covers for a queue that has nobody on duty. NOTES.md has the rules for both.

If a menu isn't recorded in the caller's language, they're offered a person or another language. If that message is missing too, they go to a person. The only recording that each language must have is its own entry in the list of languages.

## Limits
- A key that arrives just after the prompt has changed answers the new prompt. Once an offer has begun, a late 2 can still book a callback.
- After a doubled key that wasn't held, the next key counts by itself: 3 3 1 in the offer accepts isiZulu.
- Only a 9 that's pressed during an apology makes the next 1, 2 or 3 invalid. One that was itself the invalid choice, or was cleared behind one, refuses nothing, so the 1 of a 9 1 for siSwati can then choose or accept isiZulu.
- A language with only its name recorded gets nothing but music while it waits.
- The server has to report all of a free agent's queues and languages together, or two calls may be sent to that agent.

## Calling it from C
dist/c/helpline.h documents every type, and has suggested words for each recording.

1. Give your menus and the recordings that you have to `helpline_Plan_new`, which checks them.
2. For each caller, make a call with `helpline_Call_new`. Report `agents`, your `roster` if you keep one, and then `answered`.
3. Pass each event to `helpline_Call_handle`. Carry out its instructions in order, and free them with `helpline_drop_InstructionList`.
4. Free the call with `helpline_drop_Call` when the caller hangs up, or once a transfer has gone through.

| Instruction | What the server does |
|-|-|
| `play` | Plays the sounds in order, and reports `finished`. If `expects_key` is set, it then starts a timer, and reports `silence` when that runs out. Besides the plan's recordings, it needs a greeting, a tone and some music. |
| `stop` | Cuts off the prompt. |
| `transfer` | Connects the agent, or books a callback, plays its goodbye and hangs up. If it can't, it reports `transfer_failed`, and the call goes on. |

Each prompt and transfer has a `turn`, which your reports about it repeat. A report about an earlier turn is ignored, so you needn't cancel timers until you free the call. Every call's turns begin at 1, so don't let a timer reach the line's next call.

Calls know nothing of each other, so **sharing agents fairly is the server's job.** Whenever the free agents change, report them to every call, starting with the one that has waited longest. A caller's wait begins when `helpline_Call_queue` first gives a queue, or at their first transfer if that's sooner, since it may fail. If two calls are sent to one agent, report `transfer_failed` to the second. A call passes over a failed agent until its next `agents`, so report those after each failure, even if they haven't changed. Leave out an agent who can't be reached, or the call will try them again at once.

**The roster** is every pair of queue and language that has an agent on duty, busy or free. Report it to each new call before `answered`, and all of it to every call whenever it changes, even to one that's being transferred, since that may fail. It gives no instruction, so the calls' order doesn't matter, and it takes effect when a call's offer is next worked out.
- An empty roster isn't the same as none: with nobody free, it means closed. If you don't know who is on duty, never report one. Callers are then always told "busy", and never covered.
- A free agent counts as on duty, so take one who signs off out of `agents` too.
- `helpline_Call_queue` gives the queue that the caller waits in, which changes when cover begins or ends. Don't start their wait again, and go on reporting the free agents of every queue, since their own team may still take them.

Threads may share a plan, but a call is for one thread at a time. Running out of memory, or passing a value that isn't of its type, such as a negative turn, aborts the process unless the call is inside `helpline_TRY`.

## What's proved
These hold for any plan and any order of events. A *held* key is one that's waiting for the pick-up, a notice or the announcement. A *suitable* agent speaks the caller's language, or one that they accepted.

The rules go by the keys that were used, and leave out any that were ignored, dropped or cleared. So they don't prove that a caller always gets what they meant, as the limits above show.
- **Language.** A caller's language is the last one that they chose by its keys, in the list or on hold while they had none. After the greeting, only their own \*, 3 or 9 opens a list, apart from the one on hold. Every recording that they hear is in their language, apart from the lists.
- **The agent.** A caller is only sent to a free agent of their queue, or of the front desk while it covers them. That agent speaks their language, or if none does, one that they accepted. If they never chose a language, any will do.
- **Hold with no language.** Its prompt has every language's entry and music, and no silence timer. Each language's keys choose it there, apart from a 1, 2 or 3 after a dropped 9, and the caller keeps their queue. While it plays, any free agent of that queue suits them.
- **A dropped 9.** If an apology drops the 9 of a language's two keys and then ends, the second neither chooses nor accepts a language while the next prompt plays. In a list of languages it's an invalid choice. The 9 is forgotten after any other key, or once that prompt has ended.
- **The roster.** It replaces the last one and gives no instruction. It never changes a caller's language, accepted language or answers, or ends their call.
- **Cover.** The front desk covers a caller exactly if, when their offer was last worked out, there was a roster, their own queue had nobody on duty and the desk had somebody. `Call.queue` gives the queue that they wait in. The desk only takes them if their own queue has nobody free in that language. A transfer names its agent's queue, and a callback their own.
- **A true offer.** An offer opens with the one recording that NOTES.md gives, if that's recorded, and what it says was true when it was worked out:
  - "Busy": the caller's language was on duty where they wait, and none of its agents there was free. With no roster, this is the only opening, and just means that none was free.
  - "Not on duty": their language wasn't on duty there or in their own queue.
  - "Closed": neither their own queue nor the front desk had anybody.
- **The offer.** Its other languages are exactly those that had a free agent where the caller waits when it was worked out, or that were on duty there if their own wasn't. It has none if `other_language_option` isn't recorded, or if their language is busy and `all_busy` isn't. The cover, the opening and those languages are worked out at the moments that NOTES.md lists, and stay the same in between. The list announces exactly those languages, and only those can be accepted.
- **Consent.** A callback is only booked, or another language accepted, by a key that arrives after the call's first offer has begun to play. The caller may not have heard that option, or the latest offer. A held key only does either if it was waiting for the announcement.
- **The first offer.** Only the caller's own key, which may have been held, or the end of hold's music begins it.
- **Doubled keys.** While its prompt plays, the key that began it never takes up the offer: it doesn't book a callback, open the list of other languages or accept one. Where it would have, it does nothing. No other key is ignored in a menu or on hold, and that one counts again once the prompt is over.
- **Doubled keys in the announcement.** A key that waited for it is ignored exactly if it would take up the offer, and is the same as either the key used just before it or one that began an announcement that it waited for. No key that's held behind an ignored one is ever used.
- **Callbacks.** One is only booked when the caller presses 2 in the offer or on hold. The offer announces it exactly when that key is valid, which is never for a withheld number or after a failed booking.
- **Keys ahead.** Apart from those doubled keys, keys are used once and in order. They're held only while the line rings, or a notice or the announcement plays. An ignored key, an invalid choice or a transfer clears the rest, and during the apology every key but 0 is dropped. A key is invalid exactly when it stands for nothing where the caller is, or is that 1, 2 or 3 after a dropped 9.
- **Menus.** A caller with no keys held only leaves the menus by choosing a queue, by 0, by silence, or because neither their menu nor `not_recorded` is recorded in their language. In that last case the offer isn't the next prompt. `not_recorded` only takes the place of a menu that isn't recorded.
- **Notices.** A caller can't answer a menu until its notice, if it has one, has played to its end in their language. After that, they're never made to wait for it again in that language.
- **The announcement.** Only a free agent cuts it short, and no key does. A caller whose language has it gets no music until it has played to its end in that language, and after that it's never played in that language again. It's a prompt of its own with no silence timer, and hold follows, where any held keys are used. Neither its start nor its end has the offer worked out, though a key that waited for it may.
- **A person.** After 0 in any menu, two silences with no key between them, or a failed transfer, the caller is being transferred to an agent or is waiting for one. A held 0 has to wait its turn, and is lost if a key ahead of it is invalid or ignored.
- **Answers.** A caller's answers are exactly the choices that they made in your menus, less those that they withdrew by going back. No other key or event changes them, and a transfer carries them. They run from menu 0 with no gap, and lead to the caller's menu or own queue. For a caller who leaves the menus early, that's the menu's `person_queue`. Changing language keeps the menu and the queue.
- **No needless wait.** Nobody stays in the offer, in the announcement or on hold while a suitable agent is free in their own queue, or at the front desk while it covers them. A caller in the list of all languages, after \* or a 9 on hold, isn't transferred until they leave it. The free agents are those of the latest report, less any to whom this call's transfer has failed since, in all of their languages.
- **No dead line.** From pick-up to transfer, a prompt is playing or the silence timer has been asked for. No prompt is empty or names a missing recording, and one that's still playing is stopped before the next instruction. A caller who is to answer a menu is played that menu's question.
- **Late reports.** A report about any turn but the latest changes nothing.
- **Plans.** A plan is accepted exactly when it has a menu, each choice has its own key from 1 to 9 and leads to a queue or a menu that exists, and every language has its `language_option`.

The proofs are about one call, and stop at the instructions that the library returns. They take each language's keys from the table in language.stet. No index or conversion can fail, and the only check left to run time is that a call's turn number doesn't overflow.

## What's only tested
- That a notice, a question or `not_recorded` plays only in its own prompt, so that a notice is heard just once and before its question.
- The order of a prompt's sounds, and its extras such as the greeting and `menu_help`.
- Where # and the end of an apology lead, and when a waiting caller hears the offer and when music, apart from what may begin the first offer.
- That a digit on hold with no language does just what \* and that digit would.
- That keys which waited for the announcement end just where they would have on hold, up to the first that's ignored, unless one is the key that began it.
- Which of a queue's suitable agents is taken, each language's keys, and the reason given for a bad plan.

Besides the examples, random callers use all eleven languages, on plans of up to five menus in which any language may lack recordings, with changing rosters or none. They check that pressing ahead ends where pressing patiently does, short of answering the offer, that keys meant for the menus never book a callback or accept a language, even after a silence, an apology or a failed transfer, that a menu takes just the digits that it announces (and 1 in an offer with no opening, but not a list's 1 to 3 after a dropped 9), and that every instruction matches a plain version of the call flow in model.tests.

The C server is tested against its transcripts, and on a random day in one queue, where nobody may be overtaken or wait while an agent is free. hosts/c/stress.c runs the library with threads, two million held keys, 100,000 agents and a roster as long. Nothing can check that a recording says what it should, or that your server obeys.
