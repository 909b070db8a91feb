# Keys wait for the notice, and an invalid one clears those behind it.
> free 7 cards xhosa
> call 1
line 1: play greeting zulu/option xhosa/option afrikaans/option english/option sepedi/option tswana/option sotho/option tsonga/option swati/option venda/option ndebele/option
> keys 1 2712
line 1: stop
line 1: play xhosa/notice0
> finished 1
line 1: play tone xhosa/invalid_choice
> finished 1
line 1: play xhosa/question0 xhosa/menu_help
> keys 1 12
line 1: stop
line 1: play xhosa/question1 xhosa/menu_help
line 1: stop
line 1: transfer to agent 7, for cards in xhosa, menu 0 = 1, menu 1 = 2
