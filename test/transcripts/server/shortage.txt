# Three callers share too few agents: one takes a free agent in English, one waits for that
# language, and one books a callback after a failed transfer.
> free 7 health english
> call 3
line 3: play greeting zulu/option xhosa/option afrikaans/option english/option sepedi/option tswana/option sotho/option tsonga/option swati/option venda/option ndebele/option
> call 2 withheld
line 2: play greeting zulu/option xhosa/option afrikaans/option english/option sepedi/option tswana/option sotho/option tsonga/option swati/option venda/option ndebele/option
> call 1
line 1: play greeting zulu/option xhosa/option afrikaans/option english/option sepedi/option tswana/option sotho/option tsonga/option swati/option venda/option ndebele/option
> keys 3 12
line 3: stop
line 3: play zulu/notice0
> keys 2 12
line 2: stop
line 2: play zulu/notice0
> keys 1 12
line 1: stop
line 1: play zulu/notice0
> finished 3
line 3: play zulu/all_busy zulu/callback_option zulu/other_language_option
> finished 2
line 2: play zulu/all_busy zulu/other_language_option
> finished 1
line 1: play zulu/all_busy zulu/callback_option zulu/other_language_option
> keys 1 3
line 1: stop
line 1: play english/option zulu/menu_help
> keys 2 34
line 2: stop
line 2: play english/option zulu/menu_help
line 2: stop
line 2: transfer to agent 7, for health in english, menu 0 = 2
> keys 1 4
line 1: stop
line 1: play zulu/please_hold music
> free 8 health zulu
line 3: stop
line 3: transfer to agent 8, for health in zulu, menu 0 = 2
> failed 3
line 3: play zulu/all_busy zulu/callback_option
> keys 3 2
line 3: stop
line 3: book a callback and play zulu/callback_booked, for health in zulu, menu 0 = 2
> hangup 3
> hangup 2
> free 7 health english
line 1: stop
line 1: transfer to agent 7, for health in english, menu 0 = 2
