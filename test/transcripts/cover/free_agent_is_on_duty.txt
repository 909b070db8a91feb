# A free agent counts as on duty without being in the roster, so their queue isn't covered.
> on general zulu
> free 4 general zulu
> free 5 payments english
> call 1
line 1: play greeting zulu/option xhosa/option afrikaans/option english/option sepedi/option tswana/option sotho/option tsonga/option swati/option venda/option ndebele/option
> keys 1 11
line 1: stop
line 1: play zulu/notice0
> finished 1
line 1: play zulu/question1 zulu/menu_help
> keys 1 0
line 1: stop
line 1: play zulu/not_on_duty zulu/callback_option zulu/other_language_option
