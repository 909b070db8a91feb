# A caller whose language isn't on duty is offered the busy ones, and is only taken in the one that
# they accept.
> on health english
> on health zulu
> call 1
line 1: play greeting zulu/option xhosa/option afrikaans/option english/option sepedi/option tswana/option sotho/option tsonga/option swati/option venda/option ndebele/option
> keys 1 82
line 1: stop
line 1: play tsonga/notice0
> finished 1
line 1: play tsonga/not_on_duty tsonga/callback_option tsonga/other_language_option
> keys 1 3
line 1: stop
line 1: play zulu/option english/option tsonga/menu_help
> keys 1 4
line 1: stop
line 1: play tsonga/please_hold music
> free 7 health zulu
> free 8 health english
line 1: stop
line 1: transfer to agent 8, for health in english, menu 0 = 2
