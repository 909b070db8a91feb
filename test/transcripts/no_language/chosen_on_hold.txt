# A silent caller chooses isiZulu on hold, and then waits for an agent who speaks it.
> call 1
line 1: play greeting zulu/option xhosa/option afrikaans/option english/option sepedi/option tswana/option sotho/option tsonga/option swati/option venda/option ndebele/option
> silence 1
line 1: play greeting zulu/option xhosa/option afrikaans/option english/option sepedi/option tswana/option sotho/option tsonga/option swati/option venda/option ndebele/option
> silence 1
line 1: play zulu/option xhosa/option afrikaans/option english/option sepedi/option tswana/option sotho/option tsonga/option swati/option venda/option ndebele/option music
> keys 1 1
line 1: stop
line 1: play zulu/all_busy zulu/callback_option
> free 3 general afrikaans
> free 4 general zulu
line 1: stop
line 1: transfer to agent 4, for general in zulu
