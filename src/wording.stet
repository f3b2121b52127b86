// What an author submits. A wording is never edited, since a revision is a new one.
import ./terms { Name, Phrase, Yen }

// Lines of text, each of which ends with a newline.
pub type Body = Text
  where it.size <= terms.max_text_size
    and not it.is_blank()
    and it.split('\n').all(line => terms.is_printable(line))

pub data Wording { cost: Yen, departments: List<Name>, title: Phrase, body: Body }
