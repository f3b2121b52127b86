// Parses requests. README.md describes them.
import ./refusal { Refusal }
import ./terms { Name, Phrase, Yen }
import ./wording { Body, Wording }

pub type Request = query(Query) | command(Command)

// A request that only reads.
pub type Query = route(cost: Yen, departments: List<Name>)

// A request that changes what's saved.
pub type Command = submit(Wording)

// Whether lines of text follow this one. They do even if its arguments are bad, so that a
// proposal's text is never taken for commands.
pub fn has_body(line: [u8]) -> Bool { line.cut(' ').0 == "SUBMIT" }

pub fn parse_login(line: [u8]) -> Str? { (try line.strip_prefix("LOGIN ")).utf8() }

pub fn parse(line: [u8], body: [u8]) -> Request fails Refusal {
  (verb, arguments) = next_word(line.utf8() else fail Refusal.unknown)
  match verb {
    "ROUTE" => {
      (cost, departments) = next_word(arguments)
      :query(:route(parse_cost(cost), parse_departments(departments)))
    }
    "SUBMIT" => :command(:submit(parse_wording(arguments, body)))
    else => fail Refusal.unknown
  }
}

fn next_word(text: Str) -> (Str, Str) {
  (word, rest) = text.cut(' ')
  (word, (rest else "").trim())
}

fn parse_wording(arguments: Str, body: [u8]) -> Wording {
  (cost, rest) = next_word(arguments)
  (departments, title) = next_word(rest)
  Wording {
    cost: parse_cost(cost),
    departments: parse_departments(departments),
    title: parse_phrase(title),
    body: Body.of(body.utf8() else fail Refusal.malformed) else fail Refusal.malformed,
  }
}

fn parse_cost(word: Str) -> Yen {
  Yen.of(word.parse_digits(10) else fail Refusal.malformed) else fail Refusal.malformed
}

fn parse_departments(word: Str) -> List<Name> {
  if word == "-" { return [] }
  var names = word.split(',').map(name => parse_name(name))
  names.sort()
  names.dedup()
  names
}

fn parse_name(word: Str) -> Name { Name.of(word) else fail Refusal.malformed }

fn parse_phrase(text: Str) -> Phrase { Phrase.of(text) else fail Refusal.malformed }
