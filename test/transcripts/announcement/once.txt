# The announcement comes before the first hold, and not before the second.
> call 1
line 1: play greeting zulu/option xhosa/option afrikaans/option english/option sepedi/option tswana/option sotho/option tsonga/option swati/option venda/option ndebele/option
> keys 1 72
line 1: stop
line 1: play sotho/notice0
> finished 1
line 1: play sotho/all_busy sotho/callback_option
> keys 1 1
line 1: stop
line 1: play sotho/announcement
> finished 1
line 1: play sotho/please_hold music
> finished 1
line 1: play sotho/all_busy sotho/callback_option
> keys 1 1
line 1: stop
line 1: play sotho/please_hold music
> free 7 health sotho
line 1: stop
line 1: transfer to agent 7, for health in sotho, menu 0 = 2
