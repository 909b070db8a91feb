# A limit: a caller whose language has only its name recorded gets just music and the tone. They
# aren't given another language until they choose it with *.
> on general english
> call 1
line 1: play greeting zulu/option xhosa/option afrikaans/option english/option sepedi/option tswana/option sotho/option tsonga/option swati/option venda/option ndebele/option
> keys 1 93
line 1: stop
line 1: play swati/option venda/option ndebele/option
line 1: stop
line 1: play music
> finished 1
line 1: play music
> keys 1 3
line 1: stop
line 1: play tone
> finished 1
line 1: play music
> free 7 general english
> keys 1 *4
line 1: stop
line 1: play zulu/option xhosa/option afrikaans/option english/option sepedi/option tswana/option sotho/option tsonga/option swati/option venda/option ndebele/option
line 1: stop
line 1: transfer to agent 7, for general in english
