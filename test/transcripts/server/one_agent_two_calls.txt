# A limit: an agent whose languages are reported one at a time is sent two calls. The second goes on
# waiting once its transfer has failed.
> call 1
line 1: play greeting zulu/option xhosa/option afrikaans/option english/option sepedi/option tswana/option sotho/option tsonga/option swati/option venda/option ndebele/option
> keys 1 12
line 1: stop
line 1: play zulu/notice0
> finished 1
line 1: play zulu/all_busy zulu/callback_option
> call 2
line 2: play greeting zulu/option xhosa/option afrikaans/option english/option sepedi/option tswana/option sotho/option tsonga/option swati/option venda/option ndebele/option
> keys 2 42
line 2: stop
line 2: play english/notice0
> finished 2
line 2: play english/all_busy english/callback_option
> free 7 health zulu
line 1: stop
line 1: transfer to agent 7, for health in zulu, menu 0 = 2
> free 7 health english
line 2: stop
line 2: transfer to agent 7, for health in english, menu 0 = 2
> failed 2
line 2: play english/all_busy english/callback_option
> free 8 health english
line 2: stop
line 2: transfer to agent 8, for health in english, menu 0 = 2
