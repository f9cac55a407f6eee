// Inputs that several routes read.
import error
import server/owned

pub type Name = Text where not it.is_blank() and it.char_count() <= 100

pub fn name_taken() -> error.Error { error.conflict("That name is taken.", code: "name_taken") }

// A list's `after` and `limit`, from the query string.
pub type Paging = owned.Wanted<100>
