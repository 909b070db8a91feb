# In Tshivenda, which lacks both openings, the offer is just its callback.
> off general zulu
> call 1
line 1: play greeting zulu/option xhosa/option afrikaans/option english/option sepedi/option tswana/option sotho/option tsonga/option swati/option venda/option ndebele/option
> keys 1 922
line 1: stop
line 1: play swati/option venda/option ndebele/option
line 1: stop
line 1: play venda/notice0
> finished 1
line 1: play venda/callback_option
> finished 1
> keys 1 2
line 1: book a callback and play venda/callback_booked, for health in venda, menu 0 = 2
