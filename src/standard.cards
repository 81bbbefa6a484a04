# Lists of words. A phrase asks for a word from a list with a slot such as <resource>.
words type creature artifact spell token card
words adjective friendly enemy tapped untapped attacking blocking damaged
words resource life energy gold point|points
words counter +1/+1 -1/-1 charge poison shield
words token Soldier Spirit Treasure

# Actions are steps and costs. An ability's costs are printed in this order.
action <player> pay|pays <number> <resource>
action <player> tap|taps <thing>
action <player> untap|untaps <thing>
action <player> remove|removes <count> <counter> counter|counters from <anyone>
action <player> discard|discards <count> card|cards
action <player> sacrifice|sacrifices <thing>
action <player> draw|draws <count> card|cards
action <player> gain|gains <number> <resource>
action <player> gain|gains control of <thing>
action <player> lose|loses <number> <resource>
action <player> destroy|destroys <thing>
action <player> banish|banishes <thing>
action <player> return|returns <thing> to the owner's hand
action <player> put|puts <count> <counter> counter|counters on <anyone>
action <player> create|creates <count> <token> token|tokens
action <player> reveal|reveals <their> hand
action <player> shuffle|shuffles <their> deck
action <player> win|wins the game
action <thing> deal|deals <number> damage to <anyone>
action <thing> get|gets <bonus> until end of turn

# Traits go below `always`.
trait <thing> get|gets <bonus>
trait <thing> can't attack
trait <thing> can't block
trait <thing> can't be blocked
trait <anyone> can't be targeted

# Events follow `when`.
event <thing> enter|enters
event <thing> die|dies
event <thing> attack|attacks
event <thing> block|blocks
event <thing> deal|deals damage to <anyone>
event <player> play|plays <thing>
event <player> draw|draws a card
event <player> discard|discards a card
event <player> gain|gains <resource>

# Moments follow `at`.
moment the start of your turn
moment the end of your turn

# Conditions follow `if`.
condition <player> control|controls <thing>
condition <player> have|has at least <number> <resource>
condition <player> have|has at most <number> <resource>
condition <player> have|has no cards in hand
condition <anyone> are|is <adjective>

# K is a keyword for a whole ability. Give it with its arguments, as in `Salvage 2`:
#   action <thing> gain|gains K until end of turn
#   trait <thing> have|has K
# Ask about it by its name alone:
#   action <thing> lose|loses K until end of turn
#   condition <thing> have|has K
#   `with K` or `without K` after a thing's type, as in `target creature with K as prey`

# `any target` is one target, which may be a player or a thing. It takes no adjectives, and goes:
#   in an <anyone> slot, as in `self deals 3 damage to any target as victim`
#   as a keyword's `anyone` argument
#   on a line by itself, as in `any target as victim`
