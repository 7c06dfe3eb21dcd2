// Tells whether a reader could take one name for another.
import unicode
import server/account

// Just a name's letters and digits, without case or accents. Names with one key count as one name.
pub fn key_of(name: Str) -> Text {
  var key = ""
  for letter in unicode.fold_full(unicode.nfkd(name)).chars {
    if unicode.is_default_ignorable(letter) { continue }
    if unicode.is_letter(letter) or unicode.is_digit(letter) { key.push_char(letter) }
  }

  key
}

// Two tricks would get past `key_of`: a hidden mark that shows the letters backward, and a Cyrillic
// or Greek letter among Latin ones.
pub fn is_plain(name: Str) -> Bool {
  letters = unicode.nfkd(name)
  look_alikes: [unicode.Script] = [:latin, :cyrillic, :greek]
  account.is_visible_name(unicode.trim(name))
    and look_alikes.count(script => letters.chars.any(it => unicode.script(it) == script)) <= 1
}

// For a ranch or a well, where "1-2" and "12" may be different places. This evens out only case,
// spacing, hidden characters, and the apostrophes and dashes that a phone puts in.
pub fn place_key(name: Str) -> Text {
  var plain = ""
  for letter in unicode.nfkc(name).chars {
    if unicode.is_default_ignorable(letter) { continue }
    plain.push_char(match letter {
      '\u{2018}' | '\u{2019}' => '\''
      '\u{2010}'..='\u{2015}' => '-'
      else => letter
    })
  }

  unicode.name_key(unicode.words(plain).join(" "))
}
