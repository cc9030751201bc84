// The wording for a row in which a and b are given, and x and y are blank.
fn written(text: Str) -> Text {
  cells: Map<Text, Text> = Map.of_pairs([("a", "1"), ("b", "2"), ("x", ""), ("y", "")])
  write_out(choose(parse(text, Map()), cells))
}

test written {
  `{a? gan {a}}`                  => `gan {a}`
  `{x? gan {x}}`                  => ""
  `{ A ? tan {A:soft}|am y tro}`  => `tan {A:soft}`
  `{x? tan {x}|am y tro}`         => "am y tro"
  `{a?{x?p|q}|{b?r|s}}t`          => "qt"
  `{x?{a?p|q}|{y?r|{b?s|t}u}v}w`  => "suvw"
  `{missing? p|q}`                => "p"
  `Pam? p|q {a? Pam? Ie} | {x?r}` => "Pam? p|q Pam? Ie |"
}

test "spaces are kept, and then each run becomes one" {
  expect written(`p{a?q}r {a? s } t {x? u} v`) == "pqr s t v"
  expect written(`{x? p} {a? q } {y? r}`) == "q"
}

test "a space is dropped where a passage ends just before a full stop or comma" {
  mark = each(".", ",")
  before = each(`p {x? q}`, `{a? p }`, `p {x? q} {y? r}`, `{a? p {x? q} }`, `{x? q|p }`)
  expect written("{before}{mark} s") == "p{mark} s"
  expect written("{before}\{b?{mark} s}") == "p{mark} s"
}

test "no space is dropped unless a passage ends just before a full stop or comma" {
  mark = each(":", "?", ")")
  expect written("p \{x? q}{mark}") == "p {mark}"
  expect written(each(`p . {x? q}`, `p {x? q} .`, `p {a?.}`, `p {x? q|.}`, `{a? p .}`)) == "p ."
}

test "a field's own name may have a mark in it" {
  name = each("why?", "a|b")
  fields: Map<Text, Kind> = Map.of_pairs([("{name}", Kind.phrase)])
  expect parse("\{{name}:soft}", fields) == [:slot(name, "\{{name}:soft}")]
}
