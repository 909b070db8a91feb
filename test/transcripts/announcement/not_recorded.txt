# A caller whose language has no announcement goes straight to hold.
> call 1
line 1: play greeting zulu/option xhosa/option afrikaans/option english/option sepedi/option tswana/option sotho/option tsonga/option swati/option venda/option ndebele/option
> keys 1 12
line 1: stop
line 1: play zulu/notice0
> finished 1
line 1: play zulu/all_busy zulu/callback_option
> keys 1 1
line 1: stop
line 1: play zulu/please_hold music
