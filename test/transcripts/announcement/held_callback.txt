# A 2 that waited for the announcement books a callback, as it would on hold.
> call 1
line 1: play greeting zulu/option xhosa/option afrikaans/option english/option sepedi/option tswana/option sotho/option tsonga/option swati/option venda/option ndebele/option
> keys 1 72
line 1: stop
line 1: play sotho/notice0
> finished 1
line 1: play sotho/all_busy sotho/callback_option
> keys 1 1
line 1: stop
line 1: play sotho/announcement
> keys 1 2
> finished 1
line 1: book a callback and play sotho/callback_booked, for health in sotho, menu 0 = 2
