# A limit: the key after an ignored one counts by itself, so 3 3 1 accepts isiZulu.
> on health afrikaans
> free 7 health zulu
> call 1
line 1: play greeting zulu/option xhosa/option afrikaans/option english/option sepedi/option tswana/option sotho/option tsonga/option swati/option venda/option ndebele/option
> keys 1 82
line 1: stop
line 1: play tsonga/notice0
> finished 1
line 1: play tsonga/not_on_duty tsonga/callback_option tsonga/other_language_option
> keys 1 3
line 1: stop
line 1: play zulu/option afrikaans/option tsonga/menu_help
> keys 1 3
> keys 1 1
line 1: stop
line 1: transfer to agent 7, for health in zulu, menu 0 = 2
