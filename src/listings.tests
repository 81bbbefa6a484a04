import server/scenarios { run_command }
import ./main { with_deck }

const with_keywords = """
  keyword Study N:number [ you draw N cards; you discard a card ]
  keyword Echo N:number [ repeat N [ you untap self ] ]
  card Zealot [ type Creature; cost 2; stats 2/1; copies 3; when self dies [ Study 1 ] ]
  card Élan [ on play [ you draw 2 cards; you discard 1 card ] ]
  card ant
  """

test "the glossary defines each keyword, and says where it's used" with scenarios {
  with_deck(with_keywords, () => {
    expect run_command("glossary deck").stdout == """
      Echo N: N times in a row, untap this card.
        Not on any card.

      Study N: Draw N cards, then discard a card.
        On: Élan; Zealot

      """
  })
}

test "the reference has every card, with its keywords spelled out" with scenarios {
  with_deck(with_keywords, () => {
    expect run_command("reference deck").stdout == """
      ant (1 copy)

      Élan (1 copy)
        Rules:
          Study 2.
        In full:
          Draw two cards, then discard a card.

      Zealot (3 copies)
        Type: Creature
        Cost: 2
        Stats: 2/1
        Rules:
          Whenever this card dies, Study 1.
        In full:
          Whenever this card dies, draw a card, then discard a card.

      """
  })
}

test "no command cuts a card with several abilities, or an ability with several lines"
    with scenarios {
  with_deck(
    """
      keyword Fork [ choose 1 [ option [ you draw a card ] option [ you gain 1 life ] ] ]
      card A [
        on play [ Fork ] at the end of your turn [ repeat 2 [ may you tap self; you win the game ] ]
      ]
      """,
    () => {
      expect run_command("text deck").stdout == """
        A
          Fork.
          (Fork: Choose one:
          • Draw a card.
          • Gain 1 life.)
          At the end of your turn, twice in a row:
          – You may tap this card.
          – Win the game.

        """
      expect run_command("glossary deck").stdout
        == "Fork: Choose one:\n  • Draw a card.\n  • Gain 1 life.\n  On: A\n"
      expect run_command("reference deck").stdout == """
        A (1 copy)
          Rules:
            Fork.
            At the end of your turn, twice in a row:
            – You may tap this card.
            – Win the game.
          In full:
            Choose one:
            • Draw a card.
            • Gain 1 life.
            At the end of your turn, twice in a row:
            – You may tap this card.
            – Win the game.

        """
    },
  )
}
