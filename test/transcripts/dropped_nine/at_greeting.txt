# Three callers' 9s are dropped by an apology. A 1 is then invalid, but a fresh 9 1 works, and so
# does a 1 once the list has ended.
> call 1
line 1: play greeting zulu/option xhosa/option afrikaans/option english/option sepedi/option tswana/option sotho/option tsonga/option swati/option venda/option ndebele/option
> keys 1 94
line 1: stop
line 1: play swati/option venda/option ndebele/option
line 1: stop
line 1: play tone
> keys 1 9
> finished 1
line 1: play greeting zulu/option xhosa/option afrikaans/option english/option sepedi/option tswana/option sotho/option tsonga/option swati/option venda/option ndebele/option
> keys 1 1
line 1: stop
line 1: play tone
> hangup 1
> call 1
line 1: play greeting zulu/option xhosa/option afrikaans/option english/option sepedi/option tswana/option sotho/option tsonga/option swati/option venda/option ndebele/option
> keys 1 94
line 1: stop
line 1: play swati/option venda/option ndebele/option
line 1: stop
line 1: play tone
> keys 1 9
> finished 1
line 1: play greeting zulu/option xhosa/option afrikaans/option english/option sepedi/option tswana/option sotho/option tsonga/option swati/option venda/option ndebele/option
> keys 1 91
line 1: stop
line 1: play swati/option venda/option ndebele/option
line 1: stop
line 1: play swati/notice0
> hangup 1
> call 1
line 1: play greeting zulu/option xhosa/option afrikaans/option english/option sepedi/option tswana/option sotho/option tsonga/option swati/option venda/option ndebele/option
> keys 1 94
line 1: stop
line 1: play swati/option venda/option ndebele/option
line 1: stop
line 1: play tone
> keys 1 9
> finished 1
line 1: play greeting zulu/option xhosa/option afrikaans/option english/option sepedi/option tswana/option sotho/option tsonga/option swati/option venda/option ndebele/option
> finished 1
> keys 1 1
line 1: play zulu/notice0
