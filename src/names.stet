// Tells whether a reader could take one name for another.
import unicode
import server/account

// Just a name's letters and digits, without case or accents. Names with one key count as one name.
pub fn key_of(name: Str) -> Text {
  var key = ""
  for letter in unicode.fold_full(unicode.nfkd(name)).chars {
    if unicode.is_default_ignorable(letter) { continue }
    if unicode.is_letter(letter) or unicode.is_digit(letter) { key.push_char(letter) }
  }

  key
}

// Two tricks would get past `key_of`: a hidden mark that shows the letters backward, and a Cyrillic
// or Greek letter among Latin ones.
pub fn is_plain(name: Str) -> Bool {
  letters = unicode.nfkd(name)
  look_alikes: [unicode.Script] = [:latin, :cyrillic, :greek]
  account.is_visible_name(unicode.trim(name))
    and look_alikes.count(script => letters.chars.any(it => unicode.script(it) == script)) <= 1
}
