# A small deck that shows most of what a deck file can say.

words token Ember
words type relic
action <player> look|looks at the top card of <their> deck

keyword Drain N:number
  each opponent loses N life
  you gain N life

keyword Chill X:thing
  you tap X
  X gets -2/+0 until end of turn

keyword Salvage N:number
  when self dies
    you draw N cards

keyword Elusive
  always
    self can't be blocked

card Ember Imp
  type Creature
  cost 2
  stats 2/1
  copies 2
  when self enters
    self deals 1 damage to target enemy creature
  Salvage 1

card Crypt Leech
  type Creature
  cost 3
  stats 1/3
  always
    self can't be blocked
  when self attacks
    each opponent loses 2 life
    you gain 2 life

# The numbers differ, so this isn't Drain.
card Blood Tithe
  type Spell
  cost 2
  on play
    each opponent loses 3 life
    you gain 1 life

card Frost Warden
  type Creature
  cost 4
  stats 2/5
  when an enemy creature as intruder enters
    you tap intruder
    intruder gets -2/+0 until end of turn
  always
    each other friendly creature gets +0/+1

card Dark Bargain
  type Spell
  cost 1
  on play
    target player as buyer
    buyer draws 2 cards
    buyer loses 2 life

card Toll Bridge
  type Relic
  cost 3
  at the start of your turn
    may target opponent as traveler pays 2 gold
      you gain 2 gold
    else
      traveler discards a card
  activate
    cost you sacrifice self
    cost you pay 1 energy
    you look at the top card of your deck

card Crossroads
  type Spell
  cost 3
  on play
    choose one
      option
        you destroy target relic
      option
        you create 2 Ember tokens
      option
        Chill target creature

card Last Rites of the Cinder Queen
  type Spell
  cost 7 energy
  on play
    target creature as victim
    if you have at most 5 life
      you destroy victim
      may you sacrifice a friendly creature
        Drain 3
      you draw a card
    else
      repeat 3
        self deals 1 damage to victim
    you create an Ember token

card Smoke Cloak
  type Spell
  cost 1
  on play
    target creature as friend gets +1/+1 until end of turn
    friend gains Elusive until end of turn

card Grave Watcher
  type Creature
  cost 3
  stats 2/2
  when another creature with Salvage dies
    you gain 1 life
  always
    each other friendly creature without Elusive has Salvage 1

card Cinder Volley
  type Spell
  cost 2
  on play
    self deals 2 damage to any target as victim
    if you have at most 5 life
      self deals 2 damage to victim
