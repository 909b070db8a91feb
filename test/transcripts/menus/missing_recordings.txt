# One caller changes language for a menu that isn't recorded, one has no recordings at all, and one
# never presses a key. Each reaches an agent.
> free 7 payments tsonga
> call 1
line 1: play greeting zulu/option xhosa/option afrikaans/option english/option sepedi/option tswana/option sotho/option tsonga/option swati/option venda/option ndebele/option
> keys 1 921
line 1: stop
line 1: play swati/option venda/option ndebele/option
line 1: stop
line 1: play venda/notice0
> finished 1
line 1: play venda/not_recorded
> keys 1 *81
line 1: stop
line 1: play zulu/option xhosa/option afrikaans/option english/option sepedi/option tswana/option sotho/option tsonga/option swati/option venda/option ndebele/option
line 1: stop
line 1: play tsonga/question1 tsonga/menu_help
line 1: stop
line 1: transfer to agent 7, for payments in tsonga, menu 0 = 1, menu 1 = 1
> call 2
line 2: play greeting zulu/option xhosa/option afrikaans/option english/option sepedi/option tswana/option sotho/option tsonga/option swati/option venda/option ndebele/option
> keys 2 93
line 2: stop
line 2: play swati/option venda/option ndebele/option
line 2: stop
line 2: play music
> free 8 general english
> free 9 general ndebele
line 2: stop
line 2: transfer to agent 9, for general in ndebele
> call 3
line 3: play greeting zulu/option xhosa/option afrikaans/option english/option sepedi/option tswana/option sotho/option tsonga/option swati/option venda/option ndebele/option
> silence 3
line 3: play greeting zulu/option xhosa/option afrikaans/option english/option sepedi/option tswana/option sotho/option tsonga/option swati/option venda/option ndebele/option
> silence 3
line 3: transfer to agent 8, for general in any language
