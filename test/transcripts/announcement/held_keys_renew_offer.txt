# A held # has the offer worked out again, and the keys behind it accept a language that's new in
# it.
> call 1
line 1: play greeting zulu/option xhosa/option afrikaans/option english/option sepedi/option tswana/option sotho/option tsonga/option swati/option venda/option ndebele/option
> keys 1 72
line 1: stop
line 1: play sotho/notice0
> finished 1
line 1: play sotho/all_busy sotho/callback_option
> keys 1 1
line 1: stop
line 1: play sotho/announcement
> free 7 health english
> keys 1 #34
> finished 1
line 1: transfer to agent 7, for health in english, menu 0 = 2
