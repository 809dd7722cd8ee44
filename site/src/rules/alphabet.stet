// The order of names on paper, and the letter that each is listed under.
import text_search
import unicode
import extra/text_order
import ./guests { Guest, is_suffix }

// A comma comes before any letter, so Hall Jr. is after the other Halls, and before Halliday.
pub fn sort_key(guest: Guest) -> Text {
  names = [copy guest.last_name, copy guest.first_name].filter(name => letters_of(name) != "")
  text_order.sort_key(names.map(name => letters_and_suffix(name)).join(","))
}

fn letters_and_suffix(name: Str) -> Text {
  words = unicode.words(name)
  suffix_begins = (words.find_last_where(word => not is_suffix(word)) else 0) + 1
  "{letters_of(words[..suffix_begins].join(""))},{letters_of(words[suffix_begins..].join(""))}"
}

pub fn initial(name: Str) -> Text {
  for letter in letters_of(name).chars { return unicode.upper("{letter}") }
  ""
}

// Accents, capitals, spaces and punctuation are passed over, so O'Neill comes after Okafor.
fn letters_of(name: Str) -> Text {
  var letters = ""
  for char in unicode.words(text_search.fold(name)).join("").chars {
    if unicode.is_punctuation_or_symbol(char) or unicode.is_default_ignorable(char) { continue }
    letters.push_char(char)
  }

  letters
}
