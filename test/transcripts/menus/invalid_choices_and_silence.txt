# Invalid choices never lead to a person, and each starts the count of silences again.
> free 7 general zulu
> call 1
line 1: play greeting zulu/option xhosa/option afrikaans/option english/option sepedi/option tswana/option sotho/option tsonga/option swati/option venda/option ndebele/option
> keys 1 1
line 1: stop
line 1: play zulu/notice0
> finished 1
line 1: play zulu/question0 zulu/menu_help
> silence 1
line 1: play zulu/question0 zulu/menu_help
> keys 1 5
line 1: stop
line 1: play tone zulu/invalid_choice
> finished 1
line 1: play zulu/question0 zulu/menu_help
> keys 1 5
line 1: stop
line 1: play tone zulu/invalid_choice
> finished 1
line 1: play zulu/question0 zulu/menu_help
> keys 1 5
line 1: stop
line 1: play tone zulu/invalid_choice
> finished 1
line 1: play zulu/question0 zulu/menu_help
> silence 1
line 1: play zulu/question0 zulu/menu_help
> silence 1
line 1: transfer to agent 7, for general in zulu
