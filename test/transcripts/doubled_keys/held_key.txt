# A held 2 that began the offer is ignored while it plays, and counts after a silence. With a
# withheld number it's just invalid.
> call 1
line 1: play greeting zulu/option xhosa/option afrikaans/option english/option sepedi/option tswana/option sotho/option tsonga/option swati/option venda/option ndebele/option
> keys 1 12
line 1: stop
line 1: play zulu/notice0
> finished 1
line 1: play zulu/all_busy zulu/callback_option
> keys 1 2
> silence 1
line 1: play zulu/all_busy zulu/callback_option
> keys 1 2
line 1: stop
line 1: book a callback and play zulu/callback_booked, for health in zulu, menu 0 = 2
> hangup 1
> call 1 withheld
line 1: play greeting zulu/option xhosa/option afrikaans/option english/option sepedi/option tswana/option sotho/option tsonga/option swati/option venda/option ndebele/option
> keys 1 12
line 1: stop
line 1: play zulu/notice0
> finished 1
line 1: play zulu/all_busy
> keys 1 2
line 1: stop
line 1: play tone zulu/invalid_choice
