#!/bin/sh
# Runs a deck far larger than any playtest's through each command: 9,000 cards and 100 keywords.
set -eu

awk 'BEGIN {
  for (k = 0; k < 100; k++) {
    print "keyword Toll" k " N:number\n  target opponent loses N life\n  you gain " k " gold"
  }
  for (c = 0; c < 9000; c++) {
    print "card Imp " c "\n  when self enters\n    may you pay 1 energy"
    print "      target opponent loses 2 life\n      you gain " c % 200 " gold"
    print "    each other creature gets +1/+1 until end of turn"
  }
}' > deck

expect_count() {
  found=$(grep -c -- "$2" "$1")
  [ "$found" = "$3" ] || { echo "expected $3 lines with '$2' in $1, but found $found"; exit 1; }
}

"$PROGRAM" text deck > text
expect_count text 'If you do, Toll' 4500

"$PROGRAM" glossary deck > glossary
expect_count glossary '^  On: ' 100

"$PROGRAM" reference deck > reference
expect_count reference 'In full:' 4500

"$PROGRAM" sheets deck sheets.html
expect_count sheets.html '<svg' 1000
expect_count sheets.html 'turn\.</text>' 9000

# Each of 100 keywords gives the one above it twice, so the last is reached in 2^99 ways.
awk 'BEGIN {
  print "keyword Gift0 N:number\n  when self dies\n    you draw N cards"
  for (k = 1; k < 100; k++) {
    print "keyword Gift" k " N:number\n  always"
    print "    each token has Gift" k - 1 " N\n    each spell has Gift" k - 1 " N"
  }
  for (c = 0; c < 9000; c++) {
    print "card Imp " c "\n  on play"
    print "    each creature without Gift0 gains Gift" (c < 90 ? 99 : 1) " " c " until end of turn"
  }
}' > gifts

"$PROGRAM" text gifts > text
expect_count text '(A card with Gift0 [0-9]' 9000
expect_count text '(A card with Gift50 ' 90

"$PROGRAM" glossary gifts > glossary
expect_count glossary '^  Given by: ' 100

"$PROGRAM" reference gifts > reference
expect_count reference 'without Gift0' 9000

"$PROGRAM" sheets gifts sheets.html 2> notes
expect_count notes 'had no room' 90

# Each card has three targets, and comes back to the one that's a keyword's argument.
awk 'BEGIN {
  for (k = 0; k < 100; k++) {
    print "keyword Arc" k " V:anyone\n  self deals " k " damage to V\n  self deals 1 damage to any target"
  }
  for (c = 0; c < 9000; c++) {
    print "card Imp " c "\n  on play\n    you tap target creature\n    any target as victim"
    print "    Arc" c % 100 " victim\n    repeat " c + 2 "\n      self deals 1 damage to victim"
  }
}' > aimed

"$PROGRAM" text aimed > text
expect_count text 'Arc[0-9]* any target\..* to the second target\.$' 9000

"$PROGRAM" glossary aimed > glossary
expect_count glossary '^  On: ' 100

"$PROGRAM" reference aimed > reference
expect_count reference 'to the second target' 18000

"$PROGRAM" sheets aimed sheets.html
expect_count sheets.html '<svg' 1000

# Each card has a keyword among its traits, and comes back to a card before a phrase's own target.
awk 'BEGIN {
  print "action <player> freeze|freezes target creature"
  for (k = 0; k < 100; k++) {
    print "keyword Wall" k "\n  always\n    self gets +0/+" k "\n    self gets +" k "/+0"
  }
  for (c = 0; c < 9000; c++) {
    print "card Imp " c "\n  always\n    each token gets +1/+" c
    print "    self gets +0/+" c % 100 "\n    self gets +" c % 100 "/+0\n    each spell gets +1/+1"
    print "  on play\n    you tap target card as prey\n    you create a Soldier token"
    print "    you banish prey\n    you freeze target creature"
  }
}' > mixed

"$PROGRAM" text mixed > text
expect_count text '^  Wall[0-9]*\.$' 9000

"$PROGRAM" glossary mixed > glossary
expect_count glossary '^  On: ' 100

"$PROGRAM" reference mixed > reference
expect_count reference 'banish the targeted card' 18000

"$PROGRAM" sheets mixed sheets.html
expect_count sheets.html '<svg' 1000

printf 'card Coin\n  copies 999\n' > coins
"$PROGRAM" sheets coins coins.html
expect_count coins.html '>Coin</text>' 999
