test "each pair is one letter, in any case" {
  pair = each("ch", "dd", "ff", "ng", "ll", "ph", "rh", "th", "Ll", "LL", "Ch", "RH")
  expect split_first("{pair}an") == (pair, "an")
}

test "no other two letters are taken for one" {
  pairs: List<Text> = ["ch", "dd", "ff", "ng", "ll", "ph", "rh", "th"]
  for first in "abcdefghijklmnopqrstuvwxyz".chars {
    for second in "abcdefghijklmnopqrstuvwxyz".chars {
      both = "{first}{second}"
      expect initial("{both}an") == if pairs.has(both) { both } else { "{first}" }
    }
  }
}

test initial {
  "Llanelli"   => "ll"
  "lôn"        => "l"
  "Chwilog"    => "ch"
  "Nghaerdydd" => "ng"
  "Mhwllheli"  => "m"
  "Ŵyl"        => "w"
  "w\u{302}yl" => "w"
  "Çanakkale"  => "ç"
  ""           => ""
}

test ends_in_vowel {
  "i"     => true
  "â"     => true
  "gyda"  => true
  "rhwng" => false
  ""      => false
}

test capitalize {
  "llanelli" => "Llanelli"
  "ŵyl"      => "Ŵyl"
  ""         => ""
}

test is_all_capitals {
  "DVLA" => true
  "A487" => true
  "Bala" => false
  "12"   => false
}

test "words sort as they do in a Welsh dictionary" {
  sorted: List<Text> = ["Cwm", "Chwilog", "Dyfi", "Ddôl", "Lydstep", "Llan Fawr", "Llanberis"]
  expect sorted.reversed().sorted_by(word => sort_key(word)) == sorted
}
