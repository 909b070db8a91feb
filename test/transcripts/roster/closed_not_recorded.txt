# In siSwati, which lacks `closed`, `not_on_duty` stands in.
> off general zulu
> call 1
line 1: play greeting zulu/option xhosa/option afrikaans/option english/option sepedi/option tswana/option sotho/option tsonga/option swati/option venda/option ndebele/option
> keys 1 912
line 1: stop
line 1: play swati/option venda/option ndebele/option
line 1: stop
line 1: play swati/notice0
> finished 1
line 1: play swati/not_on_duty swati/callback_option
