# Two silences in the offer lead to the announcement, and even a 0 waits for its end.
> call 1
line 1: play greeting zulu/option xhosa/option afrikaans/option english/option sepedi/option tswana/option sotho/option tsonga/option swati/option venda/option ndebele/option
> keys 1 62
line 1: stop
line 1: play tswana/notice0
> finished 1
line 1: play tswana/all_busy tswana/callback_option
> silence 1
line 1: play tswana/all_busy tswana/callback_option
> silence 1
line 1: play tswana/announcement
> keys 1 0
> finished 1
line 1: play tswana/please_hold music
