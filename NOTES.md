# Notes

## Open questions
- **Is a held 0 cleared after an invalid choice?** The spec says that keys pressed ahead are cleared, and also that the key for a person always works. Here it's cleared with the rest, but a 0 that's pressed during the apology works at once.
- **Which language does a caller get who asks for a person before choosing one?** Here they have none. They wait with music, any agent in the queue may take them, and the transfer says that no language was chosen.
- **May a key that was pressed ahead answer the offer?** Here it may, like any other menu. So that one stray key can't change the agent's language, that takes 3 and then the language's own key.

## Rules that always hold
1. I'm never moved to another language without choosing it, by a recording or by an agent.
2. The keys that I press ahead are used once and in order, and are cleared after an invalid choice.
3. 0 gets me a person from every menu.
4. If I stay silent, I get a person too.
5. Changing my language doesn't lose my answers.
6. I never wait while an agent in my queue who speaks my language is free.
7. I'm never left on a dead line because a recording is missing.
