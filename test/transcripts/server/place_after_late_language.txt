# A caller who chooses a language on hold stays ahead of a later one.
> call 2
line 2: play greeting zulu/option xhosa/option afrikaans/option english/option sepedi/option tswana/option sotho/option tsonga/option swati/option venda/option ndebele/option
> keys 2 0
line 2: stop
line 2: play zulu/option xhosa/option afrikaans/option english/option sepedi/option tswana/option sotho/option tsonga/option swati/option venda/option ndebele/option music
> call 1
line 1: play greeting zulu/option xhosa/option afrikaans/option english/option sepedi/option tswana/option sotho/option tsonga/option swati/option venda/option ndebele/option
> keys 1 0
line 1: stop
line 1: play zulu/option xhosa/option afrikaans/option english/option sepedi/option tswana/option sotho/option tsonga/option swati/option venda/option ndebele/option music
> keys 2 2
line 2: stop
line 2: play xhosa/all_busy xhosa/callback_option
> free 7 general xhosa
line 2: stop
line 2: transfer to agent 7, for general in xhosa
