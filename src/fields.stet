// Types and limits for what several routes read from a request.
import server/owned

// A list's `after` and `limit`, from the query string.
pub type Paging = owned.Wanted<500>

pub type Name = Text
  where 1 <= it.char_count() <= 200 and not it.is_blank(),
    "must have 1 to 200 characters, and not be blank"

pub type Reason = Text where 1 <= it.char_count() <= 2000, "must have 1 to 2000 characters"

// The most lines that an invoice may have.
pub const max_lines = 10_000
