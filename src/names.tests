test "a name is the same whatever its case, accents, spacing or punctuation" {
  disguise = each("Ray", " ray ", "r a y", "ray.", "ráy", "ｒａｙ", "ra\u{200b}y", "ray\u{3164}")
  expect key_of(disguise) == "ray"
}

expect key_of("Ray O.") == "rayo" and key_of("Ray 2") == "ray2" and key_of("Рая") == "рая"

test is_plain {
  "José O'Neil-Ortiz "  => true
  "Рая"                 => true
  "李 Ray"              => true
  "r\u{430}y"           => false
  "T\u{3bf}m"           => false
  "\u{202e}yar\u{202c}" => false
}
