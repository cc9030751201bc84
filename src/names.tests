// Tries to respell every word, to show which are protected.
fn survivors(text: Str) -> Text {
  var names = Names.new(), line = tokens.split(text)
  for name in ["Boots", "Tŷ Pawb", "Marks & Spencer", "Marks", "eBay", "&"] { names.add(name) }
  names.protect_in(edit line)
  for edit token in line {
    if token.is_word { token.respell("x") }
  }

  tokens.join(line)
}

test survivors {
  "maes parcio Boots"     => "x x Boots"
  "BOOTS a boots"         => "BOOTS x x"
  "Boots's Bootstrap"     => "Bootsx x"
  "Tŷ Pawb, Tŷ Mawr, Tŷ"  => "Tŷ Pawb, x x, x"
  "Ty\u{302} Pawb"        => "Ty\u{302} Pawb"
  "Marks & Spencer, eBay" => "Marks & Spencer, eBay"
}
