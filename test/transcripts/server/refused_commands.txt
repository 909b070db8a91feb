# The server refuses a line that doesn't exist or has no call, an unknown language, a second call on
# a line, and a silence with no timer. It carries on after each.
> call 16
! can't do that: call 16
> keys 1 1
! can't do that: keys 1 1
> free 7 health french
! can't do that: free 7 health french
> call 1
line 1: play greeting zulu/option xhosa/option afrikaans/option english/option sepedi/option tswana/option sotho/option tsonga/option swati/option venda/option ndebele/option
> call 1
! can't do that: call 1
> keys 1 0
line 1: stop
line 1: play zulu/option xhosa/option afrikaans/option english/option sepedi/option tswana/option sotho/option tsonga/option swati/option venda/option ndebele/option music
> silence 1
! can't do that: silence 1
> free 7 general zulu
line 1: stop
line 1: transfer to agent 7, for general in any language
