# 9 2 chooses Tshivenda on hold, and a doubled 2 books no callback.
> call 1
line 1: play greeting zulu/option xhosa/option afrikaans/option english/option sepedi/option tswana/option sotho/option tsonga/option swati/option venda/option ndebele/option
> keys 1 0
line 1: stop
line 1: play zulu/option xhosa/option afrikaans/option english/option sepedi/option tswana/option sotho/option tsonga/option swati/option venda/option ndebele/option music
> keys 1 9
line 1: stop
line 1: play swati/option venda/option ndebele/option
> keys 1 22
line 1: stop
line 1: play venda/all_busy venda/callback_option
