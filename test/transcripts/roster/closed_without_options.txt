# With no opening and no callback there's no offer, so the caller holds.
> off general zulu
> call 1 withheld
line 1: play greeting zulu/option xhosa/option afrikaans/option english/option sepedi/option tswana/option sotho/option tsonga/option swati/option venda/option ndebele/option
> keys 1 922
line 1: stop
line 1: play swati/option venda/option ndebele/option
line 1: stop
line 1: play venda/notice0
> finished 1
line 1: play venda/please_hold music
