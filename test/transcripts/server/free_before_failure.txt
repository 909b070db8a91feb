# An agent who is free again before their transfer's failure is reported gets the caller after all.
> free 7 general zulu
> call 1
line 1: play greeting zulu/option xhosa/option afrikaans/option english/option sepedi/option tswana/option sotho/option tsonga/option swati/option venda/option ndebele/option
> keys 1 0
line 1: stop
line 1: transfer to agent 7, for general in any language
> free 7 general zulu
> failed 1
line 1: play zulu/option xhosa/option afrikaans/option english/option sepedi/option tswana/option sotho/option tsonga/option swati/option venda/option ndebele/option music
line 1: stop
line 1: transfer to agent 7, for general in any language
