# The front desk takes a caller whose own queue has nobody on duty.
> on general zulu
> free 4 general zulu
> call 1
line 1: play greeting zulu/option xhosa/option afrikaans/option english/option sepedi/option tswana/option sotho/option tsonga/option swati/option venda/option ndebele/option
> keys 1 11
line 1: stop
line 1: play zulu/notice0
> finished 1
line 1: play zulu/question1 zulu/menu_help
> keys 1 0
line 1: stop
line 1: transfer to agent 4, for general in zulu, menu 0 = 1
