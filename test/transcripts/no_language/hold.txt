# A caller with no language hears the languages on hold, and any agent of their queue takes them.
> call 1
line 1: play greeting zulu/option xhosa/option afrikaans/option english/option sepedi/option tswana/option sotho/option tsonga/option swati/option venda/option ndebele/option
> keys 1 0
line 1: stop
line 1: play zulu/option xhosa/option afrikaans/option english/option sepedi/option tswana/option sotho/option tsonga/option swati/option venda/option ndebele/option music
> finished 1
line 1: play zulu/option xhosa/option afrikaans/option english/option sepedi/option tswana/option sotho/option tsonga/option swati/option venda/option ndebele/option music
> free 3 general afrikaans
line 1: stop
line 1: transfer to agent 3, for general in any language
