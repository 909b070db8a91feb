# A caller who accepts a busy language hears the announcement in their own, and then holds.
> on health tswana
> call 1
line 1: play greeting zulu/option xhosa/option afrikaans/option english/option sepedi/option tswana/option sotho/option tsonga/option swati/option venda/option ndebele/option
> keys 1 72
line 1: stop
line 1: play sotho/notice0
> finished 1
line 1: play sotho/not_on_duty sotho/callback_option sotho/other_language_option
> keys 1 36
line 1: stop
line 1: play tswana/option sotho/menu_help
line 1: stop
line 1: play sotho/announcement
> finished 1
line 1: play sotho/please_hold music
