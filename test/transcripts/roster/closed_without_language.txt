# A caller with no language holds while the helpline is closed, and is told so once they choose one.
> off general zulu
> call 1
line 1: play greeting zulu/option xhosa/option afrikaans/option english/option sepedi/option tswana/option sotho/option tsonga/option swati/option venda/option ndebele/option
> keys 1 0
line 1: stop
line 1: play zulu/option xhosa/option afrikaans/option english/option sepedi/option tswana/option sotho/option tsonga/option swati/option venda/option ndebele/option music
> keys 1 1
line 1: stop
line 1: play zulu/closed zulu/callback_option
