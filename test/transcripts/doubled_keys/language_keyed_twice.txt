# A caller who keys siSwati twice during the announcement is left in its list, and isn't given
# isiNdebele.
> free 7 health swati
> free 8 health ndebele
> call 1
line 1: play greeting zulu/option xhosa/option afrikaans/option english/option sepedi/option tswana/option sotho/option tsonga/option swati/option venda/option ndebele/option
> keys 1 72
line 1: stop
line 1: play sotho/notice0
> finished 1
line 1: play sotho/all_busy sotho/callback_option sotho/other_language_option
> keys 1 1
line 1: stop
line 1: play sotho/announcement
> keys 1 391391
> finished 1
line 1: play swati/option ndebele/option sotho/menu_help
> keys 1 1
line 1: stop
line 1: transfer to agent 7, for health in swati, menu 0 = 2
