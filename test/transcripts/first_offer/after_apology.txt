# An apology leads to hold and not to the first offer, so another 2 is still invalid.
> call 1
line 1: play greeting zulu/option xhosa/option afrikaans/option english/option sepedi/option tswana/option sotho/option tsonga/option swati/option venda/option ndebele/option
> keys 1 122
line 1: stop
line 1: play zulu/notice0
> finished 1
line 1: play tone zulu/invalid_choice
> finished 1
line 1: play zulu/please_hold music
> keys 1 2
line 1: stop
line 1: play tone zulu/invalid_choice
> free 7 health zulu
line 1: stop
line 1: transfer to agent 7, for health in zulu, menu 0 = 2
