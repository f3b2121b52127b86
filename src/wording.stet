// What an author submits. A wording is never edited, since a revision is a new one.
import codec
import sha256
import ./terms { Edition, Name, Phrase, Yen }

// Lines of text, each of which ends with a newline.
pub type Body = Text
  where it.size <= terms.max_text_size
    and not it.is_blank()
    and it.split('\n').all(line => terms.is_printable(line))

pub data Wording { cost: Yen, departments: List<Name>, title: Phrase, body: Body }

// A SHA-256 hash, in hex.
pub type Fingerprint = Text

// The lines that a reader is shown. Saved seals hold their hash, so this layout must never change.
// The bar keeps a line of the text from passing for a seal.
pub fn Wording.lines(self, edition: Edition, author: Name) -> List<Text> {
  heading: List<Text> = [
    "proposal {edition.label()}",
    "author {author}",
    "cost {@cost}",
    "departments {terms.list_word(@departments)}",
    "title {@title}",
  ]
  heading + @body.lines().map(line => if line.is_empty() { "|" } else { "| {line}" })
}

pub fn Wording.fingerprint(self, edition: Edition, author: Name) -> Fingerprint {
  codec.hex(sha256.sha256(@lines(edition, author).join("\n") + "\n"))
}
