# A covered caller can accept a language of the front desk.
> on general english
> call 1
line 1: play greeting zulu/option xhosa/option afrikaans/option english/option sepedi/option tswana/option sotho/option tsonga/option swati/option venda/option ndebele/option
> keys 1 12
line 1: stop
line 1: play zulu/notice0
> finished 1
line 1: play zulu/not_on_duty zulu/callback_option zulu/other_language_option
> keys 1 34
line 1: stop
line 1: play english/option zulu/menu_help
line 1: stop
line 1: play zulu/please_hold music
> free 8 general english
line 1: stop
line 1: transfer to agent 8, for general in english, menu 0 = 2
