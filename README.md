# packcheck

Plays through a mod pack's recipes and unlocks on paper, to find what nobody can make and what can
be made too soon.
