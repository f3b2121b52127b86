// Parses requests. README.md describes them.
import ./circular { Action, Opinion, Update, Verdict }
import ./refusal { Refusal }
import ./terms { Edition, Name, Number, Phrase, Reference, Yen }
import ./wording { Body, Wording }

pub type Request = query(Query) | command(Command)

// A request that only reads.
pub type Query =
  | route(cost: Yen, departments: List<Name>)
  | show(Reference)
  | inbox(after: Int)
  | mine(after: Int)
  | conditions(after: Int)
  | sealed(after: Int)
  | absent

// A request that changes what's saved.
pub type Command =
  | submit(Wording)
  | revise(Edition, Wording)
  | withdraw(Edition)
  | open(Reference, Name?)  // The name is the one after FOR.
  | seal(Edition, Opinion)
  | follow_up(Edition, Update)
  | away(Name?)
  | back(Name?)

// Whether lines of text follow this one. They do even if its arguments are bad, so that a
// proposal's text is never taken for commands.
pub fn has_body(line: [u8]) -> Bool {
  (verb, _) = line.cut(' ')
  verb == "SUBMIT" or verb == "REVISE"
}

pub fn parse_login(line: [u8]) -> Str? { (try line.strip_prefix("LOGIN ")).utf8() }

pub fn parse(line: [u8], body: [u8]) -> Request fails Refusal {
  (verb, arguments) = next_word(line.utf8() else fail Refusal.unknown)
  match verb {
    "ROUTE" => {
      (cost, departments) = next_word(arguments)
      :query(:route(parse_cost(cost), parse_departments(departments)))
    }
    "SUBMIT" => :command(:submit(parse_wording(arguments, body)))
    "REVISE" => {
      (edition, rest) = next_word(arguments)
      :command(:revise(parse_edition(edition), parse_wording(rest, body)))
    }
    "WITHDRAW" => :command(:withdraw(parse_edition(arguments)))
    "SHOW" => :query(:show(parse_reference(arguments)))
    "INBOX" => :query(:inbox(parse_page_start(arguments)))
    "MINE" => :query(:mine(parse_page_start(arguments)))
    "CONDITIONS" => :query(:conditions(parse_page_start(arguments)))
    "SEALED" => :query(:sealed(parse_page_start(arguments)))
    "ABSENT" => if arguments.is_empty() { :query(:absent) } else { fail Refusal.malformed }
    "OPEN" => :command(parse_open(arguments))
    "AGREE" => :command(parse_seal(:agreed, arguments))
    "APPROVE" => :command(parse_seal(:approved, arguments))
    "RETURN" => :command(parse_seal(:returned, arguments))
    "REJECT" => :command(parse_seal(:rejected, arguments))
    "REPORT" => :command(parse_followup(:reported, arguments))
    "CLEAR" => :command(parse_followup(:cleared, arguments))
    "REFUSE" => :command(parse_followup(:refused, arguments))
    "WAIVE" => :command(parse_followup(:waived, arguments))
    "AWAY" => :command(:away(parse_optional_name(arguments)))
    "BACK" => :command(:back(parse_optional_name(arguments)))
    else => fail Refusal.unknown
  }
}

fn next_word(text: Str) -> (Str, Str) {
  (word, rest) = text.cut(' ')
  (word, (rest else "").trim())
}

fn parse_wording(arguments: Str, body: [u8]) -> Wording {
  (cost, rest) = next_word(arguments)
  (departments, title) = next_word(rest)
  Wording {
    cost: parse_cost(cost),
    departments: parse_departments(departments),
    title: parse_phrase(title),
    body: Body.of(body.utf8() else fail Refusal.malformed) else fail Refusal.malformed,
  }
}

fn parse_open(arguments: Str) -> Command {
  match arguments.words().list() {
    [wanted] => :open(parse_reference(wanted), none)
    [wanted, "FOR", holder] => :open(parse_reference(wanted), parse_name(holder))
    else => fail Refusal.malformed
  }
}

// A consent may end with IF and a condition. Anything else needs a reason.
fn parse_seal(verdict: Verdict, arguments: Str) -> Command {
  (edition, rest) = next_word(arguments)
  remark: Phrase? = if not verdict.is_consent {
    parse_phrase(rest)
  } else if rest.is_empty() {
    none
  } else {
    parse_phrase((rest.strip_prefix("IF ") else fail Refusal.malformed).trim())
  }

  :seal(parse_edition(edition), Opinion { verdict, remark })
}

// CLEAR ends with the condition's name. The others need evidence or a reason.
fn parse_followup(action: Action, arguments: Str) -> Command {
  (edition, rest) = next_word(arguments)
  (name, words) = next_word(rest)
  if action is :cleared and not words.is_empty() { fail Refusal.malformed }
  remark: Phrase? = if action is :cleared { none } else { parse_phrase(words) }
  :follow_up(parse_edition(edition), Update { condition: parse_name(name), action, remark })
}

fn parse_edition(word: Str) -> Edition {
  Reference { proposal, revision } = parse_reference(word)
  Edition { proposal, revision: revision else fail Refusal.malformed }
}

fn parse_reference(word: Str) -> Reference {
  (proposal, revision) = word.cut('.')
  Reference { proposal: parse_number(proposal), revision: revision.map(it => parse_number(it)) }
}

fn parse_page_start(word: Str) -> Int {
  if word.is_empty() { 0 } else { parse_number(word) }
}

fn parse_number(word: Str) -> Number {
  Number.of(word.parse_digits(10) else fail Refusal.malformed) else fail Refusal.malformed
}

fn parse_cost(word: Str) -> Yen {
  Yen.of(word.parse_digits(10) else fail Refusal.malformed) else fail Refusal.malformed
}

fn parse_departments(word: Str) -> List<Name> {
  if word == "-" { return [] }
  var names = word.split(',').map(name => parse_name(name))
  names.sort()
  names.dedup()
  names
}

fn parse_optional_name(word: Str) -> Name? {
  if word.is_empty() { none } else { parse_name(word) }
}

fn parse_name(word: Str) -> Name { Name.of(word) else fail Refusal.malformed }

fn parse_phrase(text: Str) -> Phrase { Phrase.of(text) else fail Refusal.malformed }
