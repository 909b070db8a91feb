# A covered caller's callback is for their own queue.
> on general english
> call 1
line 1: play greeting zulu/option xhosa/option afrikaans/option english/option sepedi/option tswana/option sotho/option tsonga/option swati/option venda/option ndebele/option
> keys 1 12
line 1: stop
line 1: play zulu/notice0
> finished 1
line 1: play zulu/not_on_duty zulu/callback_option zulu/other_language_option
> finished 1
> keys 1 2
line 1: book a callback and play zulu/callback_booked, for health in zulu, menu 0 = 2
