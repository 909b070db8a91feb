# A limit: a 9 that was itself the invalid choice refuses nothing, so the 1 after the apology
# accepts isiZulu.
> free 7 health zulu
> call 1
line 1: play greeting zulu/option xhosa/option afrikaans/option english/option sepedi/option tswana/option sotho/option tsonga/option swati/option venda/option ndebele/option
> keys 1 82
line 1: stop
line 1: play tsonga/notice0
> finished 1
line 1: play tsonga/all_busy tsonga/callback_option tsonga/other_language_option
> keys 1 39
line 1: stop
line 1: play zulu/option tsonga/menu_help
line 1: stop
line 1: play tone tsonga/invalid_choice
> finished 1
line 1: play zulu/option tsonga/menu_help
> keys 1 1
line 1: stop
line 1: transfer to agent 7, for health in zulu, menu 0 = 2
