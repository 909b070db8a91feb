# A second silence leads to hold and not to the first offer, which # then begins.
> call 1
line 1: play greeting zulu/option xhosa/option afrikaans/option english/option sepedi/option tswana/option sotho/option tsonga/option swati/option venda/option ndebele/option
> keys 1 1
line 1: stop
line 1: play zulu/notice0
> finished 1
line 1: play zulu/question0 zulu/menu_help
> silence 1
line 1: play zulu/question0 zulu/menu_help
> silence 1
line 1: play zulu/please_hold music
> keys 1 2
line 1: stop
line 1: play tone zulu/invalid_choice
> finished 1
line 1: play zulu/please_hold music
> keys 1 #
line 1: stop
line 1: play zulu/all_busy zulu/callback_option
> keys 1 2
line 1: stop
line 1: book a callback and play zulu/callback_booked, for general in zulu
