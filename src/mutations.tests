const example: Str = embed "../example/grammar/mutations.csv"

fn mutate(mutation: Str, word: Str) -> Text { Mutations.parse(example).apply(mutation, word) }

test mutate {
  "soft", "Bangor"       => "Fangor"
  "soft", "Dolgellau"    => "Ddolgellau"
  "soft", "Llandudno"    => "Landudno"
  "soft", "Rhuthun"      => "Ruthun"
  "soft", "Gwynedd"      => "Wynedd"
  "soft", "gŵyl"         => "ŵyl"
  "limited", "Llandudno" => "Llandudno"
  "nasal", "Caerdydd"    => "Nghaerdydd"
  "nasal", "Pwllheli"    => "Mhwllheli"
  "aspirate", "Tywyn"    => "Thywyn"
  "h", "Ŵyl"             => "Hŵyl"
  "none", "Çanakkale"    => "Çanakkale"
}

test "a pair isn't mutated as its first half would be" {
  word = each("Chwilog", "Ddôl", "Ffestiniog", "Philip", "Theatr", "chwech", "CHWILOG")
  expect mutate(each("soft", "limited", "nasal", "aspirate"), word) == word
}

test "a pair that does mutate is replaced whole, and takes one capital" {
  mutations = Mutations.parse("letters,soft\nc d f l n p r t,x\nch dd ff ng ll ph rh th,dd\n")
  expect mutations.apply("soft", each("ch", "dd", "ff", "ng", "ll", "ph", "rh", "th") + "an")
    == "ddan"
  expect mutations.apply("soft", each("Ch", "Dd", "Ff", "Ng", "LL", "Ph", "Rh", "Th") + "an")
    == "Ddan"
}

test "what the table leaves out is asked for, and not assumed" {
  mutations = Mutations.parse("letters,soft,nasal\nc,g,\n")
  expect mutations.apply("soft", "Chwilog") fails :query("Chwilog", :letter("soft", "ch"))
  expect mutations.apply("nasal", "Conwy") fails :query("Conwy", :letter("nasal", "c"))
  expect mutations.apply("sofft", "Conwy") fails :query("Conwy", :letter("sofft", "c"))
}

test "an abbreviation is asked about" {
  expect mutate("soft", each("DVLA", "G", "g")) fails :query(_, :abbreviation)
}

test "a row of mutations.csv that can't be understood is a fault" {
  row = each("cc,g", "p,b", "t,d?", ",g", "â,=")
  expect Mutations.parse("letters,soft\np,b\n{row}\n") fails tables.Fault { line: 3, .. }
}
