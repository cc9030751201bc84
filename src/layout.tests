test "paragraphs line up, whatever accents they have" {
  paragraphs = [
    Bilingual { welsh: "dŵr a thân yn Llŷn", english: "fire" },
    Bilingual { welsh: "tŷ", english: "a big house" },
  ]
  expect side_by_side(paragraphs, 24) == """
    =======================
    dŵr a thân | fire
    yn Llŷn    |
               |
    tŷ         | a big
               | house
    =======================

    """
}

test "a long word widens both columns" {
  expect side_by_side([Bilingual { welsh: "i Lanllechid", english: "to it" }], 5) == """
    =======================
    i          | to it
    Lanllechid |
    =======================

    """
}
