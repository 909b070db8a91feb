# A new language has its own announcement, and going back to the first doesn't repeat that one's.
> call 1
line 1: play greeting zulu/option xhosa/option afrikaans/option english/option sepedi/option tswana/option sotho/option tsonga/option swati/option venda/option ndebele/option
> keys 1 72
line 1: stop
line 1: play sotho/notice0
> finished 1
line 1: play sotho/all_busy sotho/callback_option
> keys 1 1
line 1: stop
line 1: play sotho/announcement
> keys 1 *6
> finished 1
line 1: play tswana/all_busy tswana/callback_option
> keys 1 0
line 1: stop
line 1: play tswana/announcement
> finished 1
line 1: play tswana/please_hold music
> keys 1 *71
line 1: stop
line 1: play zulu/option xhosa/option afrikaans/option english/option sepedi/option tswana/option sotho/option tsonga/option swati/option venda/option ndebele/option
line 1: stop
line 1: play sotho/all_busy sotho/callback_option
line 1: stop
line 1: play sotho/please_hold music
