# With nobody on duty the offer says "closed", and a caller who waits anyway gets the next agent.
> off general zulu
> call 1
line 1: play greeting zulu/option xhosa/option afrikaans/option english/option sepedi/option tswana/option sotho/option tsonga/option swati/option venda/option ndebele/option
> keys 1 12
line 1: stop
line 1: play zulu/notice0
> finished 1
line 1: play zulu/closed zulu/callback_option
> keys 1 2
> keys 1 0
line 1: stop
line 1: play zulu/please_hold music
> free 7 health zulu
line 1: stop
line 1: transfer to agent 7, for health in zulu, menu 0 = 2
