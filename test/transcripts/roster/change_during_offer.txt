# A new roster doesn't change the offer that a silence repeats, but # has it worked out again.
> on health english
> on health zulu
> call 1
line 1: play greeting zulu/option xhosa/option afrikaans/option english/option sepedi/option tswana/option sotho/option tsonga/option swati/option venda/option ndebele/option
> keys 1 12
line 1: stop
line 1: play zulu/notice0
> finished 1
line 1: play zulu/all_busy zulu/callback_option
> off health zulu
> silence 1
line 1: play zulu/all_busy zulu/callback_option
> keys 1 #
line 1: stop
line 1: play zulu/not_on_duty zulu/callback_option zulu/other_language_option
