# An apology drops the 9 of siSwati's 9 1, and the 1 doesn't accept isiZulu.
> free 7 health zulu
> free 8 health swati
> call 1
line 1: play greeting zulu/option xhosa/option afrikaans/option english/option sepedi/option tswana/option sotho/option tsonga/option swati/option venda/option ndebele/option
> keys 1 82
line 1: stop
line 1: play tsonga/notice0
> finished 1
line 1: play tsonga/all_busy tsonga/callback_option tsonga/other_language_option
> keys 1 34
line 1: stop
line 1: play zulu/option swati/option tsonga/menu_help
line 1: stop
line 1: play tone tsonga/invalid_choice
> keys 1 9
> finished 1
line 1: play zulu/option swati/option tsonga/menu_help
> keys 1 1
line 1: stop
line 1: play tone tsonga/invalid_choice
> finished 1
line 1: play zulu/option swati/option tsonga/menu_help
> keys 1 91
line 1: stop
line 1: play swati/option tsonga/menu_help
line 1: stop
line 1: transfer to agent 8, for health in swati, menu 0 = 2
