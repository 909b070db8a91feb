# A caller who moves to the front desk's queue stays ahead of one who joined it later than they
# began to wait.
> on health zulu
> on health zulu
> on general zulu
> call 2
line 2: play greeting zulu/option xhosa/option afrikaans/option english/option sepedi/option tswana/option sotho/option tsonga/option swati/option venda/option ndebele/option
> keys 2 121
line 2: stop
line 2: play zulu/notice0
> finished 2
line 2: play zulu/please_hold music
> call 1
line 1: play greeting zulu/option xhosa/option afrikaans/option english/option sepedi/option tswana/option sotho/option tsonga/option swati/option venda/option ndebele/option
> keys 1 10
line 1: stop
line 1: play zulu/notice0
> finished 1
line 1: play zulu/all_busy zulu/callback_option
> off health zulu
> off health zulu
> finished 2
line 2: play zulu/all_busy zulu/callback_option
> free 4 general zulu
line 2: stop
line 2: transfer to agent 4, for general in zulu, menu 0 = 2
