# Helpline
This library runs the call flow of a South African helpline that answers in its eleven spoken official languages. It guides a caller through spoken menus and into a queue, even if some recordings are missing or nobody who speaks their language is free.

It's made for a phone server in C. The server reports keys, finished prompts, silence, free agents and who is on duty, and the library answers with **play**, **stop** and **transfer** instructions. The server keeps the audio, the lines and the timers.

## An ordinary call
A caller hears a greeting and a list of languages, and chooses one. They answer your menus until a choice leads to a queue. They're then transferred, along with their answers, to a free agent who speaks their language.

If there's no such agent, they hear **the offer**: they can wait, be called back, or accept another language. A caller who waits is on **hold**, where the offer comes round again after each stretch of music, and its keys still work. The first suitable agent to come free takes them.

| Where | Keys |
|-|-|
| Any menu, and on hold | **0** a person, **\*** change language, **#** hear it again |
| A list of languages | **1** isiZulu, **2** isiXhosa, **3** Afrikaans, **4** English, **5** Sepedi, **6** Setswana, **7** Sesotho, **8** Xitsonga, **9 1** siSwati, **9 2** Tshivenda, **9 3** isiNdebele |
| Your own menus | **1** to **9**, each leading to a menu or a queue |
| The offer | **1** wait, **2** a callback, **3** a list of other languages |

A key cuts a menu short, so a caller who knows the way can press ahead. An invalid key gets an **apology**. One silence repeats the menu, and a second leads to a person.

Two things have to be heard in full: a **notice**, which a menu may have before its question, and the **announcement**, which plays before a caller's first hold if it's recorded in their language. Keys are **held** until those are over, as they are while the line rings.

If a menu isn't recorded in the caller's language, they're offered a person or another language. If that message is missing too, they go to a person.

If the server reports a **roster** of who is on duty, the offer says whether the caller's language is busy or not on duty, or the helpline is closed. The **front desk**, which is menu 0's `person_queue`, then **covers** for a queue that has nobody on duty.

NOTES.md has the finer rules, such as those that keep a slipped key from booking a callback.

## Try it
hosts/c/server.c is a pretend phone server, which reads events and prints what it would do. Its commands are listed at its top, and its menus are in hosts/c/sample_plan.h. Run these in the project's folder:

    stet build --lib c helpline.stet -o dist/c
    cc -iquote dist/c hosts/c/server.c dist/c/helpline_rt.c dist/c/libhelpline.a -pthread -o dist/server
    printf '%s\n' 'free 7 health english' 'call 1' 'keys 1 12' 'finished 1' 'keys 1 34' | dist/server

This caller chooses isiZulu, presses 2 for health during the notice, finds nobody free, and accepts English. The last line is:

    line 1: transfer to agent 7, for health in english, menu 0 = 2

test/transcripts/ has longer calls, and each begins by saying what it shows.

## Calling it from C
The build writes dist/c/helpline.h, which documents every type, and has suggested words for each recording. To ship the library, build it with `stet release` in place of `stet build`.

1. Give your menus and the recordings that you have to `helpline_Plan_new`, which checks them. The only recording that each language must have is its own entry in the list of languages.
2. For each caller, make a call with `helpline_Call_new`. Report `agents`, your `roster` if you keep one, and then `answered`.
3. Pass each event to `helpline_Call_handle`. Carry out its instructions in order, and free them with `helpline_drop_InstructionList`.
4. Free the call with `helpline_drop_Call` when the caller hangs up, or once a transfer has gone through.

| Instruction | What the server does |
|-|-|
| `play` | Plays the sounds in order, and reports `finished`. If `expects_key` is set, it then starts a timer, and reports `silence` when that runs out. Besides the plan's recordings, it needs a greeting, a tone and some music. |
| `stop` | Cuts off the prompt. |
| `transfer` | Connects the agent, or books a callback, plays its goodbye and hangs up. If it can't, it reports `transfer_failed`, and the call goes on. |

Each prompt and transfer has a `turn`, which your reports about it repeat. A report about an earlier turn is ignored, so you needn't cancel timers until you free the call. Every call's turns begin at 1, so don't let a timer reach the line's next call.

Calls know nothing of each other, so **sharing agents fairly is the server's job.** Whenever the free agents change, report them to every call, starting with the one that has waited longest. Report all of an agent's queues and languages together. A caller's wait begins when `helpline_Call_queue` first gives a queue, or at their first transfer if that's sooner, since it may fail. If two calls are sent to one agent, report `transfer_failed` to the second. A call passes over a failed agent until its next `agents`, so report those after each failure, even if they haven't changed. Leave out an agent who can't be reached, or the call will try them again at once.

**The roster** is every pair of queue and language that has an agent on duty, busy or free. Report it to each new call before `answered`, and all of it to every call whenever it changes, even to one that's being transferred, since that may fail. It gives no instruction, so the calls' order doesn't matter, and it takes effect when a call's offer is next worked out.
- An empty roster isn't the same as none: with nobody free, it means closed. If you don't know who is on duty, never report one. Callers are then always told "busy", and never covered.
- A free agent counts as on duty, so take one who signs off out of `agents` too.
- `helpline_Call_queue` gives the queue that the caller waits in, which changes when cover begins or ends. Don't start their wait again, and go on reporting the free agents of every queue, since their own team may still take them.

Threads may share a plan, but a call is for one thread at a time. Running out of memory, or passing a value that isn't of its type, such as a negative turn, aborts the process unless the call is inside `helpline_TRY`.

## Limits
The library has no clock, so it can't always tell a key that slipped from one that was meant.
- A key that arrives just after the prompt has changed answers the new prompt. Once an offer has begun, a late or stray 2 can still book a callback.
- A key that's pressed twice can't take up the offer until the prompt that it began has ended, even if the caller means it.
- After such a key is ignored, the next one counts by itself, unless it was held behind it. So 3 3 1 in the offer accepts isiZulu.
- Only a 9 that's pressed during an apology makes the next 1, 2 or 3 invalid. One that was itself the invalid choice, or was cleared behind one, refuses nothing. The 1 of siSwati's 9 1 can then choose or accept isiZulu.

There are two other limits.
- A language with only its name recorded gets nothing but music while it waits.
- If the server reports a free agent's queues and languages one at a time, two calls may be sent to that agent.

## What's proved
These promises to a caller are proved for any plan and any order of events.
- **They're never moved to another language without choosing it.** Apart from the lists of languages, every recording is in the language whose keys they last chose. Their agent speaks it, or else one that they accepted. If they never chose a language, any agent will do.
- **They can reach a person.** After 0 in any menu, two silences with no key between them, or a failed transfer, they're being put through to an agent or are waiting for one. A held 0 has to wait its turn, and can be cleared with the other held keys.
- **Keys pressed ahead are used once and in order.** An invalid choice, an ignored key or a transfer clears the rest, and an apology drops every key but 0.
- **Their answers aren't lost.** A transfer carries exactly the choices that they made, less any that they withdrew by going back. Changing language keeps their answers, their menu and their queue.
- **They don't wait needlessly.** They never stay in the offer, in the announcement or on hold while a suitable agent is reported free in their queue, or at the front desk while it covers them. An agent whose transfer has just failed doesn't count.
- **The line is never dead.** From pick-up to transfer, a prompt is playing or the silence timer has been asked for, and no prompt is empty or names a missing recording.
- **A callback or another language takes their own key,** pressed after their first offer has begun, and never a doubled one. They may not have heard that option yet, or the latest offer.
- **The offer was true when it was worked out.** That goes for "busy", "not on duty" and "closed", and for the languages that it lists. With no roster, "busy" only means that nobody is free.

Some finer rules are proved too, and promises.stet and laws.stet have their exact terms. A menu can't be answered until its notice has ended. The announcement is heard in full before any music, and then never again in that language. Only a key or the music's end begins the first offer. A 1, 2 or 3 after a dropped 9 chooses no language, but otherwise each language's keys choose it on hold with no language. Cover goes by who was on duty when the offer was last worked out, and no roster changes a caller's language or answers.

For the server, it's proved that an agent in a transfer was reported free, that a prompt is stopped before the next instruction, and that a late report changes nothing. A plan is accepted exactly when it has a menu, each choice has its own key from 1 to 9 and leads to a queue or a menu that exists, and every language has its entry in the list. No index or conversion can fail, and the only check left to run time is that a call's turn number doesn't overflow.

The proofs are about one call, and stop at the instructions that the library returns. They go by the keys that were used, so they don't show that a caller always gets what they meant.

## What's only tested
- A notice, a question or `not_recorded` plays only in its own prompt, so that a notice is heard just once and before its question.
- A prompt's sounds are in the right order, and have their extras, such as the greeting and `menu_help`.
- A # and the end of an apology lead to the right prompt, and a waiting caller hears the offer and music in turn.
- A digit on hold with no language does just what \* and that digit would.
- Keys that were pressed ahead end where they would have if pressed patiently, short of answering the first offer, and up to one that's invalid or ignored.
- Keys that were meant for the menus don't answer the first offer, and a menu takes just the digits that it announces, apart from the exceptions in NOTES.md.
- The first suitable agent in the report is taken, each language has the keys in the table above, and a bad plan is refused for the right reason.
- The sample server shares agents fairly, on a random day in one queue.

Random callers try all eleven languages, on plans with missing recordings and changing rosters, and every instruction has to match a plain version of the call flow. hosts/c/stress.c runs the library with threads, two million held keys, 100,000 agents and a roster as long. Nothing can check that a recording says what it should, or that your server obeys.

## Working on it
Run `stet prove --thorough` for the proofs, and `stet test --thorough --scripts` for the tests.

| To find | Read |
|-|-|
| The interface for C | helpline.stet and plan.stet |
| Where each event takes a caller, and what they hear | flow.stet and prompt.stet |
| When a key is held, dropped or ignored | keys.stet |
| What's proved of one event, and of several in a row | promises.stet and laws.stet, whose terms are in rules.stet |
| Example calls for each rule | test/calls/ and test/transcripts/ |
| The random callers, and the plain version | callers.tests and model.tests |
