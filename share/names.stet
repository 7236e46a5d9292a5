// When two names are the same, both for the server's rules and for the page's pickers.
import unicode

// What a listener has to go by. It's the same for names that differ only in case, in spacing, in
// characters that aren't drawn, or in how their letters are encoded.
pub fn as_seen(name: Str) -> Text {
  var drawn = ""
  for character in name.chars {
    if not unicode.is_default_ignorable(character) { drawn.push_char(character) }
  }

  unicode.name_key(unicode.words(unicode.nfkc(drawn)).join(" "))
}
