// Inputs that several routes take.
import unicode
import server/owned

// A list's `after` and `limit`, from the query string.
pub type Paging = owned.Wanted<100>

pub type Name = Text
  where is_tidy(it) and it.char_count() <= 200,
    "must be 1 to 200 characters on one line, with no space at either end"

// What's painted on a tool. A plan can repeat 100,000 of these.
pub type Tag = Text
  where is_tidy(it) and it.char_count() <= 50,
    "must be 1 to 50 characters on one line, with no space at either end"

fn is_tidy(text: Str) -> Bool {
  not text.is_empty()
    and unicode.trim(text) == text
    and not text.chars.any(char => char.is_unsafe_to_print())
}
