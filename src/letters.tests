test "each pair is one letter, in any case" {
  pair = each("ch", "dd", "ff", "ng", "ll", "ph", "rh", "th", "Ll", "LL", "Ch", "RH")
  expect split_first("{pair}an") == (pair, "an")
}

test "no other two letters are taken for one" {
  pairs: List<Text> = ["ch", "dd", "ff", "ng", "ll", "ph", "rh", "th"]
  for first in "abcdefghijklmnopqrstuvwxyz".chars {
    for second in "abcdefghijklmnopqrstuvwxyz".chars {
      both = "{first}{second}"
      expect initial("{both}an") == if pairs.has(both) { both } else { "{first}" }
    }
  }
}

test initial {
  "Llanelli"   => "ll"
  "lôn"        => "l"
  "Chwilog"    => "ch"
  "Nghaerdydd" => "ng"
  "Mhwllheli"  => "m"
  "Ŵyl"        => "w"
  "w\u{302}yl" => "w"
  "Çanakkale"  => "ç"
  ""           => ""
}

test ends_in_vowel {
  "i"     => true
  "â"     => true
  "gyda"  => true
  "rhwng" => false
  ""      => false
}

test capitalize {
  "llanelli" => "Llanelli"
  "ŵyl"      => "Ŵyl"
  ""         => ""
}

test in_capitals {
  "Nghaernarfon" => "NGHAERNARFON"
  "Môn"          => "MÔN"
  "dŵr tŷ ẁ ẅ ï" => "DŴR TŶ Ẁ Ẅ Ï"
  "dw\u{302}r"   => "DW\u{302}R"
  "’r"           => "’R"
  "Straße"       => "STRAßE"
  ""             => ""
}

test "capitals change nothing but the case of any character, and never its width" {
  for code in 0..0x20000 {
    c = Char.of(u32(code)) else continue
    (given, capitals) = ("{c}", in_capitals("{c}"))
    if capitals == given { continue }

    // Unicode folds I to i, though it's also the capital of the Turkish ı.
    expect unicode.fold_full(capitals) == unicode.fold_full(if c == 'ı' { "i" } else { given })
    expect unicode.display_width(capitals) == unicode.display_width(given)
  }
}

test is_all_capitals {
  "DVLA" => true
  "A487" => true
  "Bala" => false
  "12"   => false
}

test "words sort as they do in a Welsh dictionary" {
  sorted: List<Text> = ["Cwm", "Chwilog", "Dyfi", "Ddôl", "Lydstep", "Llan Fawr", "Llanberis"]
  expect sorted.reversed().sorted_by(word => sort_key(word)) == sorted
}
