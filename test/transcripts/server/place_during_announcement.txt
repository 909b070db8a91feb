# A caller keeps their place during the announcement. The agent who interrupts it clears their held
# 2, and it plays again after the transfer fails.
> call 1
line 1: play greeting zulu/option xhosa/option afrikaans/option english/option sepedi/option tswana/option sotho/option tsonga/option swati/option venda/option ndebele/option
> keys 1 72
line 1: stop
line 1: play sotho/notice0
> finished 1
line 1: play sotho/all_busy sotho/callback_option
> keys 1 1
line 1: stop
line 1: play sotho/announcement
> keys 1 2
> call 2
line 2: play greeting zulu/option xhosa/option afrikaans/option english/option sepedi/option tswana/option sotho/option tsonga/option swati/option venda/option ndebele/option
> keys 2 72
line 2: stop
line 2: play sotho/notice0
> finished 2
line 2: play sotho/all_busy sotho/callback_option
> free 7 health sotho
line 1: stop
line 1: transfer to agent 7, for health in sotho, menu 0 = 2
> failed 1
line 1: play sotho/all_busy sotho/callback_option
> keys 1 1
line 1: stop
line 1: play sotho/announcement
> finished 1
line 1: play sotho/please_hold music
