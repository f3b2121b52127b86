// The small values that every module shares. Each is checked once, where it comes in.

pub const max_text_size = 32_768
const max_name_size = 64
const max_phrase_size = 1_024

// A person's or a department's name is one word in any script. It can't hold the characters that
// separate the fields of a request or a reply.
pub type Name = Text where is_name(it), "must be one word of at most 64 bytes, without , : or ="

// A title, a condition, a reason or the evidence in a report.
pub type Phrase = Text where it.size <= max_phrase_size and not it.is_blank() and is_printable(it)

pub type Yen = Int where it >= 0
pub type Number = Int where it >= 1

// One wording of one proposal. It's written as "7.2" for the second revision of proposal 7.
pub data Edition { proposal: Number, revision: Number }

pub fn Edition.label(self) -> Text { "{@proposal}.{@revision}" }

// A proposal as a request names it. With no revision, it means the current one.
pub data Reference { proposal: Number, revision: Number? = none }

pub fn Edition.reference(self) -> Reference {
  Reference { proposal: @proposal, revision: @revision }
}

pub fn Reference.matches(self, edition: Edition) -> Bool {
  @proposal == edition.proposal and (@revision is none or @revision == edition.revision)
}

pub fn list_word(names: [Name]) -> Text {
  if names.is_empty() { "-" } else { names.join(",") }
}

// What people write is shown on others' terminals, where a control character could hide some of it
// or draw a false seal.
pub fn is_printable(text: Str) -> Bool {
  text.chars.all(c => c == '\t' or not c.is_unsafe_to_print())
}

fn is_name(text: Str) -> Bool {
  1 <= text.size <= max_name_size
    and text != "-"
    and is_printable(text)
    and not text.chars.any(c => c.is_space() or c is ',' | ':' | '=')
}

expect is_name("田中") and is_name("human-resources")
expect not is_name(each("", "-", "a b", "田中\u{3000}太郎", "a,b", "by=x", "a\u{202e}b"))
