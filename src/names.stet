// The names of roofs and radios: which spellings are one name, and how names are ordered.
import unicode

// A name as it was typed, the key by which it's matched, and that key with its accents left off.
pub data Name { text: Text, key: Text, unaccented: Text }

// Names go in the order of these, so accents only settle a tie: Moli, Molí, Moli Nou.
pub type SortKey = (Str, Str)

pub fn Name.sort_key(self) -> SortKey { (@unaccented, @key) }

// Names that read the same have one key. Editors curl the apostrophe in a name such as Ca l'Andreu,
// and a Catalan keyboard has ´ close at hand. A name that's pasted may bring other kinds of space,
// characters that can't be seen, or l· as one character.
fn key_for(name: Str) -> Text {
  var plain = ""
  for c in unicode.nfc(name).chars {
    match c {
      '‘' | '’' | 'ʼ' | '´' => plain.push('\'')
      'ŀ' | 'Ŀ' => plain.add("l·")
      else => if not unicode.is_default_ignorable(c) { plain.push_char(c) }
    }
  }

  unicode.name_key(unicode.words(plain).join(" "))
}

// The dot in l·l is left off with them, as in a Catalan dictionary.
fn without_accents(text: Str) -> Text {
  var plain = ""
  for c in unicode.nfd(text).chars {
    if c != '·' and unicode.category(c) is not :nonspacing_mark { plain.push_char(c) }
  }

  unicode.nfc(plain)
}

pub fn parse_name(typed: Str) -> Name? {
  text = unicode.trim(typed)
  key = key_for(text)
  if key.is_empty() or text.has('/') or text.char_list().any(c => c.is_unsafe_to_print()) {
    return none
  }

  Name { text, key, unaccented: without_accents(key) }
}
