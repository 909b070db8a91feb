# A covered caller's own team can still take them.
> on general english
> call 1
line 1: play greeting zulu/option xhosa/option afrikaans/option english/option sepedi/option tswana/option sotho/option tsonga/option swati/option venda/option ndebele/option
> keys 1 12
line 1: stop
line 1: play zulu/notice0
> finished 1
line 1: play zulu/not_on_duty zulu/callback_option zulu/other_language_option
> free 7 health zulu
line 1: stop
line 1: transfer to agent 7, for health in zulu, menu 0 = 2
