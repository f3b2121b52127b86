// Plays random games of one proposal against a plain model of the rules, which shares no code with
// the server. After each move, it compares what everyone can open and see.
import random
import ./chart { Chart }
import ./commands
import ./company { example_chart, people }
import ./protocol
import ./queries
import ./state { State }

// ## The model

table superiors_of(name: Str) -> Str {
  "tanaka"          => "suzuki sato mori kato"
  "suzuki" or "ito" => "sato mori kato"
  "sato" or "ueda"  => "mori kato"
  "ono"             => "abe kato"
  else              => "kato"
}

table limit_of(name: Str) -> Int {
  "suzuki" => 100_000
  "mori"   => 10_000_000
  "kato"   => 1_000_000_000
  else     => 1_000_000
}

table deputies_of(name: Str) -> Str {
  "kato"   => "mori"
  "sato"   => "ito suzuki"
  "suzuki" => "tanaka ito"
  "ueda"   => "ono mori"
  "abe"    => "ono"
  else     => ""
}

// Each stage reads in parallel, and the last one is the approver.
fn stages_for(author: Str, cost: Int) -> List<List<Text>> {
  var line = List<Text>()
  for boss in superiors_of(author).words() {
    line.push(boss)
    if cost <= limit_of(boss) { break }
  }

  var heads: List<Text> = ["ueda", "hara"]
  if cost >= 1_000_000 { heads.push("abe") }
  heads.retain(head => head != author and not line.has(head))

  var stages: List<List<Text>> = line.map(name => List.filled(1, name))
  executives_from = line.find_where(name => name == "mori" or name == "kato") else line.size - 1
  stages.insert(executives_from, heads)
  stages
}

type Model {
  author: Text,
  stages: List<List<Text>>,
  revision: Int = 1,
  away: Set<Text> = Set(),
  consents: Set<Text> = Set(),
  opened_for: Map<Text, Text> = Map(),
  is_returned: Bool = false,
  is_decided: Bool = false,
}

fn Model.reached(self) -> List<Text> {
  var names = List<Text>()
  for stage in @stages {
    names.extend(stage)
    if not stage.all(name => @consents.has(name)) { break }
  }

  names
}

fn Model.may_open(self, actor: Text, holder: Text) -> Bool {
  is_stand_in = @away.has(holder)
    and deputies_of(holder).words().has(actor)
    and not @stages.any(stage => stage.has(actor))
  actor != @author
    and not (@is_returned or @is_decided)
    and @reached().has(holder)
    and not @consents.has(holder)
    and (actor == holder or is_stand_in)
    and (@opened_for.get(actor) else holder) == holder
}

fn Model.may_see(self, name: Text) -> Bool {
  name == @author or @reached().has(name) or @opened_for.has(name)
}

// ## The game

type Game { chart: Chart, model: Model, state: State = State {} }

// Returns none if it's refused, and then discards its edits, as the store would.
fn Game.send(edit self, user: Str, line: Str) -> Text? {
  var draft = copy @state
  reply = match protocol.parse(line, "Text.\n") {
    :query(query) => queries.run(draft, @chart, user, query).join("\n") catch _ { return none }
    :command(command) => commands.run(edit draft, @chart, user, command, Moment.epoch()) catch _ {
      return none
    }
  }

  @state = draft
  reply
}

// Returns each actor who can open it now, and for whom.
fn Game.compare(edit self) -> List<(Text, Text)> {
  var possible = List<(Text, Text)>()
  for actor in people {
    expect (@send(actor, "SHOW 1") is not none) == @model.may_see(actor)
    holders = people.filter(holder => @model.may_open(actor, holder))
    expect (@send(actor, "INBOX") else panic("an inbox is never refused")).lines().size
      == holders.size
    for holder in holders { possible.push((actor, holder)) }
  }

  possible
}

fn Game.try_to_open(edit self, actor: Text, holder: Text) {
  is_allowed = @model.may_open(actor, holder)
  expect (@send(actor, "OPEN 1 FOR {holder}") is not none) == is_allowed
  if is_allowed { @model.opened_for[actor] = holder }
}

fn Game.try_to_seal(edit self, actor: Text, is_return: Bool) {
  holder = copy (@model.opened_for.get(actor) else "")
  is_last = @model.stages[@model.stages.size - 1].has(holder)
  edition = "1.{@model.revision}"
  consent = if is_last { "APPROVE {edition}" } else { "AGREE {edition} IF so" }
  is_allowed = @model.may_open(actor, holder)
  expect (@send(actor, if is_return { "RETURN {edition} No" } else { consent }) is not none)
    == is_allowed
  if not is_allowed { return }
  if is_return {
    @model.is_returned = true
  } else {
    @model.consents.add(holder)
    @model.is_decided = is_last
  }
}

fn Game.try_to_revise(edit self, cost: Int) {
  was = copy @model
  reply = @send(was.author, "REVISE 1.{was.revision} {cost} it,legal Title")
  expect (reply is none) == was.is_decided
  if was.is_decided { return }
  stages = stages_for(was.author, cost)
  @model = Model { author: was.author, stages, revision: was.revision + 1, away: was.away }
}

fn Game.toggle_absence(edit self, name: Text) {
  is_leaving = @model.away.add(name)
  if not is_leaving { @model.away.swap_remove(name) }
  expect @send(name, if is_leaving { "AWAY" } else { "BACK" }) == "OK"
}

// Returns the model as the game left it.
fn play(seed: u64) -> Model {
  costs = [100_000, 100_001, 1_000_000, 1_000_001, 10_000_001]
  var rng = random.new(seed)
  author = people[1 + rng.below(people.size - 1)]
  cost = costs[rng.below(costs.size)]
  var game = Game {
    chart: example_chart(),
    model: Model { author, stages: stages_for(author, cost) },
  }

  expect game.send(author, "SUBMIT {cost} it,legal Title") == "OK 1.1 circulating"
  for name in people {
    if rng.below(3) > 0 { game.toggle_absence(name) }
  }

  for _ in 0..40 {
    // Half of the moves are by someone whose turn it is, so that games get to their end.
    possible = game.compare()
    (actor, holder) = if possible.is_empty() or rng.below(2) == 0 {
      (people[rng.below(people.size)], people[rng.below(people.size)])
    } else {
      possible[rng.below(possible.size)]
    }

    match rng.below(30) {
      0 => game.try_to_revise(costs[rng.below(costs.size)])
      1 => game.try_to_seal(actor, true)
      2..=4 => game.toggle_absence(holder)
      5..=9 => game.try_to_open(actor, holder)
      10..=14 => game.try_to_seal(actor, false)
      else => {
        game.try_to_open(actor, holder)
        game.try_to_seal(actor, false)
      }
    }
  }

  game.model
}

test "the server agrees with a plain model" {
  set_time_limit(120s)
  endings = List.filled_by(200, seed => play(u64(seed)))

  // The games would show little unless they got this far.
  expect endings.count(it => it.is_decided and it.revision > 1) >= 10
  expect endings.count(it => it.opened_for.any((actor, holder) => actor != holder)) >= 10
}
