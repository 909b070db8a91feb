# A doubled key counts in the plan's own menus, where it answers two in a row.
> free 5 payments zulu
> call 1
line 1: play greeting zulu/option xhosa/option afrikaans/option english/option sepedi/option tswana/option sotho/option tsonga/option swati/option venda/option ndebele/option
> keys 1 1
line 1: stop
line 1: play zulu/notice0
> finished 1
line 1: play zulu/question0 zulu/menu_help
> keys 1 11
line 1: stop
line 1: play zulu/question1 zulu/menu_help
line 1: stop
line 1: transfer to agent 5, for payments in zulu, menu 0 = 1, menu 1 = 1
