# The 3 that opened the list doesn't accept Afrikaans until the list has ended, but another key
# works at once.
> free 7 health afrikaans
> free 8 health english
> call 1
line 1: play greeting zulu/option xhosa/option afrikaans/option english/option sepedi/option tswana/option sotho/option tsonga/option swati/option venda/option ndebele/option
> keys 1 12
line 1: stop
line 1: play zulu/notice0
> finished 1
line 1: play zulu/all_busy zulu/callback_option zulu/other_language_option
> finished 1
> keys 1 33
line 1: play afrikaans/option english/option zulu/menu_help
> keys 1 4
line 1: stop
line 1: transfer to agent 8, for health in english, menu 0 = 2
> hangup 1
> free 8 health english
> call 1
line 1: play greeting zulu/option xhosa/option afrikaans/option english/option sepedi/option tswana/option sotho/option tsonga/option swati/option venda/option ndebele/option
> keys 1 12
line 1: stop
line 1: play zulu/notice0
> finished 1
line 1: play zulu/all_busy zulu/callback_option zulu/other_language_option
> finished 1
> keys 1 33
line 1: play afrikaans/option english/option zulu/menu_help
> finished 1
> keys 1 3
line 1: transfer to agent 7, for health in afrikaans, menu 0 = 2
