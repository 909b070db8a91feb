# The 2 that chose health doesn't book a callback until the offer has ended.
> call 1
line 1: play greeting zulu/option xhosa/option afrikaans/option english/option sepedi/option tswana/option sotho/option tsonga/option swati/option venda/option ndebele/option
> keys 1 1
line 1: stop
line 1: play zulu/notice0
> finished 1
line 1: play zulu/question0 zulu/menu_help
> keys 1 222
line 1: stop
line 1: play zulu/all_busy zulu/callback_option
> finished 1
> keys 1 2
line 1: book a callback and play zulu/callback_booked, for health in zulu, menu 0 = 2
