# The 2 that began the announcement is ignored in the list, and the 1 that's held behind it is
# cleared, so isiZulu isn't accepted.
> on health zulu
> on health xhosa
> call 1
line 1: play greeting zulu/option xhosa/option afrikaans/option english/option sepedi/option tswana/option sotho/option tsonga/option swati/option venda/option ndebele/option
> keys 1 72
line 1: stop
line 1: play sotho/notice0
> finished 1
line 1: play sotho/not_on_duty sotho/callback_option sotho/other_language_option
> keys 1 32
line 1: stop
line 1: play zulu/option xhosa/option sotho/menu_help
line 1: stop
line 1: play sotho/announcement
> keys 1 321
> finished 1
line 1: play zulu/option xhosa/option sotho/menu_help
> free 7 health zulu
> free 8 health xhosa
line 1: stop
line 1: transfer to agent 8, for health in xhosa, menu 0 = 2
