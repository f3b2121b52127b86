// Plays random games against the model in model.tests. Each reply has to be the model's, word for
// word, and each change has to pass the store's rules.
import random { Rng }
import server/saved_state
import ./chart { Chart, ChartFile }
import ./commands
import ./company { example_file, people, without }
import ./model { Deed, Draft, Model, Move, Paper, Verdict }
import ./protocol { Command }
import ./queries
import ./replies
import ./state { State }
import ./terms { Name, Yen }

// Costs and limits come from one short list, so that they're often equal or a yen apart.
const amounts: List<Yen> = [
  0, 100_000, 100_001, 1_000_000, 1_000_001, 10_000_000, 10_000_001, 1_000_000_000,
]

fn reference(number: Int, revision: Int?) -> Text {
  if revision is some(given) { "{number}.{given}" } else { "{number}" }
}

fn request_line(user: Text, move: Move) -> Text {
  match move {
    :route(draft) => "ROUTE {draft.cost} {model.commas(draft.departments)}"
    :submit(draft) => "SUBMIT {draft.cost} {model.commas(draft.departments)} {draft.title}"
    :revise(number, revision, draft) =>
      "REVISE {number}.{revision} {draft.cost} {model.commas(draft.departments)} {draft.title}"
    :withdraw(number, revision) => "WITHDRAW {number}.{revision}"
    :open(number, revision, none) => "OPEN {reference(number, revision)}"
    :open(number, revision, some(holder)) => "OPEN {reference(number, revision)} FOR {holder}"
    :seal(number, revision, verdict, none) => "{verdict.verb} {number}.{revision}"
    :seal(number, revision, verdict, some(remark)) => {
      lead = if verdict is :agreed | :approved { "IF " } else { "" }
      "{verdict.verb} {number}.{revision} {lead}{remark}"
    }
    :follow_up(number, revision, name, :cleared, _) => "CLEAR {number}.{revision} {name}"
    :follow_up(number, revision, name, deed, remark) =>
      "{deed.verb} {number}.{revision} {name} {remark}"
    :show(number, revision) => "SHOW {reference(number, revision)}"
    :inbox(after) => if after == 0 { "INBOX" } else { "INBOX {after}" }
    :mine(after) => if after == 0 { "MINE" } else { "MINE {after}" }
    :conditions(after) => if after == 0 { "CONDITIONS" } else { "CONDITIONS {after}" }
    :sealed(after) => if after == 0 { "SEALED" } else { "SEALED {after}" }
    :away(name) => if name == user { "AWAY" } else { "AWAY {name}" }
    :back(name) => if name == user { "BACK" } else { "BACK {name}" }
    :absent => "ABSENT"
  }
}

// ## Comparing

type Game {
  rng: Rng,
  staff: ChartFile,  // All who have worked here. The chart may leave some of them out.
  chart: Chart,
  model: Model,
  state: State = State {},
  now: Moment = Moment.epoch(),
  events: Set<Text> = Set(),  // The kinds of refusal and of circular that have come up.
}

// A refused command's edits are discarded, as the store would discard them.
fn Game.ask_server(edit self, user: Name, move: Move) -> Text {
  body = if move is :submit(draft) | :revise(_, _, draft) { "{draft.line}\n" } else { "" }
  match protocol.parse(request_line(user, move), body) {
    :query(query) => replies.listing(queries.run(@state, @chart, user, query))
    :command(command) => {
      var after = copy @state, tx = saved_state.fake_tx("", @now)
      reply = commands.run(edit after, @chart, user, command, @now)
      saved_state.run_rules(@state, after, edit tx)
      expect tx.broken_rule is none
      @state = after
      if command is not :submit(_) { @check_repeat(user, command) }
      reply
    }
  }
}

// A client that loses a reply sends its request again, which must change nothing more.
fn Game.check_repeat(self, user: Name, command: Command) {
  var after = copy @state
  _ = commands.run(edit after, @chart, user, command, @now + 1s) catch _ { return }
  expect after.attendance.absentees(@chart) == @state.attendance.absentees(@chart)
  expect after.circulars.all().to_list() == @state.circulars.all().to_list()
  expect after.bytes_by_author.all().to_list() == @state.bytes_by_author.all().to_list()
}

fn Game.compare(edit self, user: Text, move: Move) {
  if not @model.employs(user) { return }  // They can't sign in.
  @now += 1s
  reply = @reply_to(user, move)
  expected = @model.answer(user, move, @now) catch refused { "ERR {refused.word}" }
  request = "{user}> {request_line(user, move)}"  // so that a failure shows it
  expect "{request}: {reply}" == "{request}: {expected}"
  if reply.starts_with("ERR") { @events.add(reply) }
  if reply.contains(" left=") { @events.add("a leaver's stop") }
}

fn Game.compare_views(edit self, paper: Paper) {
  @compare(paper.author, :mine(0))
  @compare(paper.author, :conditions(paper.number))
  for viewer in people {
    @compare(viewer, :inbox(0))
    @compare(viewer, :conditions(0))
    @compare(viewer, :sealed(0))
    @compare(viewer, :show(paper.number, none))
  }
}

// Returns what the server answers, or the name of its refusal.
fn Game.reply_to(edit self, user: Name, move: Move) -> Text {
  @ask_server(user, move) catch refusal { "ERR {refusal.name}" }
}

// Whatever the model says, an undecided proposal is in someone's inbox while its author works here.
fn Game.check_nothing_stalls(edit self) {
  inboxes = @model.chart.people.map(it => it.name).map(name => @reply_to(name, :inbox(0)))
  for paper in @model.current() {
    if paper.status is "circulating" | "returned" and @model.employs(paper.author) {
      expect inboxes.any(inbox => inbox.contains("\n{paper.label()} "))
    }
  }
}

fn Game.compare_every_circular(edit self) {
  for paper in @model.proposals.flat_map(papers => papers) {
    for name in people {
      @compare(name, :show(paper.number, paper.revision))
      @compare(name, :sealed(paper.number))
    }

    @events.add(paper.status)
    if paper.revision > 1 and paper.status.starts_with("approved") {
      @events.add("an approved revision")
    }

    if paper.revision > 1 {
      objectors = @model.proposals[paper.number - 1][paper.revision - 2].objectors
      for name in objectors.filter(it => not paper.draft.departments.has(it)) {
        is_kept = paper.heads.any(it => it.0 == name)
        @events.add(if is_kept { "an objector that's kept" } else { "an objector that's gone" })
      }
    }

    current = @model.current()[paper.number - 1]
    if current.status == "withdrawn"
        and paper.verdicts.has(current.approver())
        and not current.is_seen_by(current.approver()) {
      @events.add("an approver's seal before a withdrawal")
    }

    if paper.verdicts.has(current.approver()) and current.is_kept_from(current.approver()) {
      @events.add("a waiting approver's seal")
    }

    if paper.seal_lines.any(line => line.contains(" for=")) { @events.add("a deputy's seal") }
    if paper.followup_lines.any(line => line.contains(" for=")) { @events.add("a deputy's answer") }
  }
}

// ## Choosing moves

fn pick<T: Copy>(edit rng: Rng, items: [T]) -> T { items[rng.below(items.size)] }

// Redraws about this share of a chart. A boss is listed before their people, so there's no circle.
// Limits needn't grow towards the top, and one person may head several departments.
fn reshuffled(edit rng: Rng, take file: ChartFile, share: F64) -> ChartFile {
  names = file.people.map(it => it.name)
  for at, edit person in file.people {
    if at > 0 and rng.chance(share) { person.boss = pick(edit rng, names[..at].last_items(4)) }
    if at > 0 and rng.chance(share) { person.limit = amounts.get(rng.below(amounts.size + 3)) }
    if rng.chance(share) {
      person.deputies = rng.sample(names, 3).filter(name => name != person.name)
    }
  }

  for edit department in file.departments {
    if rng.chance(share) {
      department.head = pick(edit rng, names)
      department.consulted_from = amounts.get(rng.below(amounts.size * 3))
    }
  }

  file
}

// Whoever had left comes back, and someone may leave. So may a department that has objected.
fn Game.change_chart(edit self) {
  @staff = reshuffled(edit @rng, @staff, 0.4)
  @model.chart = if @rng.chance(0.5) { without(@staff, pick(edit @rng, people)) } else { @staff }
  if @rng.chance(0.5) and @rng.choice(@model.current().flat_map(it => it.objectors)) is some(name) {
    @model.chart.departments.retain(it => it.name != name)
  }

  @chart = Chart(@model.chart)
}

fn any_draft(edit rng: Rng) -> Draft {
  names: List<Text> = ["sales", "it", "finance", "legal"]
  var departments = rng.sample(names, rng.below(4))
  if rng.chance(0.03) { departments.push("magic") }
  cost = pick(edit rng, amounts)
  Draft { cost, departments, title: "Title {rng.below(999)}", line: "Text {rng.below(999)}" }
}

fn any_seal(edit rng: Rng, number: Int, revision: Int, verdict: Verdict) -> Move {
  has_remark = verdict is :returned | :rejected or rng.chance(0.25)
  :seal(number, revision, verdict, if has_remark { "Remark {rng.below(999)}" } else { none })
}

// Any request at all, mostly about this revision, but also about old ones and ones that don't
// exist.
fn any_move(edit rng: Rng, paper: Paper) -> Move {
  number = if rng.chance(0.9) { paper.number } else { rng.between(1, 5) }
  revision = if rng.chance(0.6) { paper.revision } else { rng.between(1, paper.revision + 1) }
  optional_revision: Int? = if rng.chance(0.5) { revision } else { none }
  match rng.below(20) {
    0 => :route(any_draft(edit rng))
    1 | 2 => :revise(number, revision, any_draft(edit rng))
    3 => :withdraw(number, revision)
    4 => :show(number, optional_revision)
    5 => if rng.chance(0.5) { :inbox(number - 1) } else { :mine(number - 1) }
    6 => :away(pick(edit rng, people))
    7 => :back(pick(edit rng, people))
    8 => :absent
    9 | 10 => :open(number, optional_revision, none)
    11..=14 => :open(number, optional_revision, pick(edit rng, people))
    else => any_seal(edit rng, number, revision, pick(edit rng, Verdict.all))
  }
}

// They say so themselves, though their boss may have said it first.
fn Game.send_away(edit self, name: Text) {
  boss = @model.chart.people.first_where(it => it.name == name)?.boss
  if boss is some(user) and @rng.chance(0.5) { @compare(user, :away(name)) }
  @compare(name, :away(name))
}

// Each of the holder's deputies tries to open it for them.
fn Game.send_deputies(edit self, paper: Paper, holder: Text) {
  for deputy in @model.chart.people.filter(it => it.name == holder).flat_map(it => it.deputies) {
    @compare(deputy, :open(paper.number, @rng.between(1, paper.revision), holder))
  }
}

// Returns someone who could open it now, and for whom.
fn Game.pick_turn(edit self, paper: Paper) -> (Text, Text)? {
  turns = people.flat_map(actor => @model.holders(paper, actor).map(holder => (actor, holder)))
  @rng.choice(turns)
}

// Someone whose turn it is opens it or seals it or both, so that games get to their end.
fn Game.advance(edit self, paper: Paper) {
  (actor, holder) = @pick_turn(paper) else return
  if @rng.chance(0.2) { @send_deputies(paper, holder) }
  if @rng.chance(0.9) {
    @compare(actor, :open(paper.number, none, if actor == holder { none } else { holder }))
  }

  decision: Verdict = if @rng.chance(0.7) { :approved } else { :returned }
  usual: Verdict = if holder == paper.approver() { decision } else { :agreed }
  verdict = if @rng.chance(0.7) { usual } else { pick(edit @rng, Verdict.all) }
  if @rng.chance(0.8) {
    @compare(actor, any_seal(edit @rng, paper.number, paper.revision, verdict))
  }
}

// The author revises it, often just to drop its departments, and sometimes under a new chart. Then
// they may withdraw it, mostly if it was the approver who returned it.
fn Game.answer_return(edit self, paper: Paper) {
  if @rng.chance(0.3) { @change_chart() }
  draft = if @rng.chance(0.5) {
    Draft { ..paper.draft, departments: [] }
  } else {
    any_draft(edit @rng)
  }

  @compare(paper.author, :revise(paper.number, paper.revision, draft))
  if @rng.chance(if paper.verdicts.has(paper.approver()) { 0.6 } else { 0.1 }) {
    @compare(paper.author, :withdraw(paper.number, paper.revision + 1))
  }
}

fn Game.take_turn(edit self) {
  name = pick(edit @rng, people)
  papers = @model.current()
  if papers.is_empty() or (papers.size < 4 and @rng.chance(0.1)) {
    return @compare(name, :submit(any_draft(edit @rng)))
  }

  paper = pick(edit @rng, papers)
  match @rng.below(30) {
    0 => @change_chart()
    1 => @compare(paper.author, :revise(paper.number, paper.revision, any_draft(edit @rng)))
    2..=4 => if @model.absences.has(name) { @compare(name, :back(name)) } else { @send_away(name) }
    5..=7 => @compare(paper.author, any_move(edit @rng, paper))
    8..=10 => @compare(@rng.choice(paper.opened_for.keys()) else name, any_move(edit @rng, paper))
    11..=13 => @compare(name, any_move(edit @rng, paper))
    14..=16 => @send_deputies(paper, name)
    17..=23 if paper.status == "returned" => @answer_return(paper)
    else => @advance(paper)
  }

  @compare(name, :absent)
  @compare_views(paper)
  @check_nothing_stalls()
}

// Half of the games begin with the example chart.
fn new_game(seed: u64) -> Game {
  var rng = random.new(seed)
  file = reshuffled(edit rng, example_file(), if seed % 2 == 0 { 0.0 } else { 1.0 })
  var game = Game { rng, staff: file, chart: Chart(file), model: Model { chart: file } }
  for name in people {
    if game.rng.chance(0.6) { game.send_away(name) }
  }

  game
}

// Returns what came up.
fn play(seed: u64) -> Set<Text> {
  var game = new_game(seed)
  for _ in 0..60 { game.take_turn() }
  game.compare_every_circular()
  game.events
}

// Returns those of the events and refusals that came up in fewer than ten of the games.
fn rare_in(games: [Set<Text>], events: [Text], refusals: Str) -> List<Text> {
  wanted = refusals.words().map(word => "ERR {word}") + events
  wanted.filter(event => games.count(it => it.has(event)) < 10)
}

test "the server agrees with a plain model, in games that reach every ending and refusal" {
  set_time_limit(120s)
  games = List.filled_by(200, seed => play(u64(seed)))

  refusals = """
    no_department no_approver not_found own sealed ended unopened wrong_verdict over_limit stale
    not_author not_deputy second_stop not_superior
    """
  statuses = "circulating returned approved approved_with_conditions rejected withdrawn superseded"
  events: List<Text> = [
    "an approved revision",
    "a deputy's seal",
    "an objector that's kept",
    "an objector that's gone",
    "an approver's seal before a withdrawal",
    "a waiting approver's seal",
    "a leaver's stop",
  ]
  expect rare_in(games, events + statuses.words().map(word => "{word}"), refusals) == []
}

// `stet test --for` keeps drawing new seeds for this one.
test "the server agrees with a plain model, in any game" (seed: u64) {
  set_time_limit(120s)
  _ = play(seed)
}

// ## Games about conditions
// Few of the games above get as far as an approval with conditions, so these go straight there.

// Someone whose turn it is consents, mostly with a condition.
fn Game.consent(edit self, paper: Paper) {
  (actor, holder) = @pick_turn(paper) else return
  verdict: Verdict = if holder == paper.approver() { :approved } else { :agreed }
  remark: Text? = if @rng.chance(0.7) { "Remark {@rng.below(999)}" } else { none }
  @compare(actor, :open(paper.number, none, holder))
  @compare(actor, :seal(paper.number, paper.revision, verdict, remark))
}

// Mostly the name of one of its conditions.
fn Game.pick_condition(edit self, paper: Paper, anyone: Text) -> Text {
  if @rng.chance(0.95) { @rng.choice(paper.conditions.keys()) else anyone } else { anyone }
}

// Mostly what that condition needs next.
fn Game.pick_deed(edit self, paper: Paper, name: Text) -> Deed {
  answer: Deed = if @rng.chance(0.3) { :cleared } else { :refused }
  due: Deed = if paper.conditions.get(name)?.state == "reported" { answer } else { :reported }
  if @rng.chance(0.75) { due } else { pick(edit @rng, Deed.all) }
}

// Mostly someone who may send that deed.
fn Game.pick_sender(edit self, paper: Paper, deed: Deed, keeper: Text, anyone: Text) -> Text {
  answerers = people.filter(actor => @model.holders(paper, actor).has(keeper))
  usual: Text = if deed == :reported { paper.author } else { @rng.choice(answerers) else keeper }
  others: List<Text> = [anyone, paper.author, paper.approver()]
  if @rng.chance(0.8) { usual } else { pick(edit @rng, others) }
}

// Records whether this person could answer a report on a condition that has changed keepers.
fn Game.record_handover(edit self, paper: Paper, name: Text, keeper: Text, user: Text) {
  if not @model.holders(paper, user).has(keeper) { return }
  if keeper != name { @events.add("a report for a leaver") }
  if @model.is_successor(paper, keeper) {
    @events.add(if user == keeper { "a report for a successor" } else { "a successor's deputy" })
    if paper.opened_for.has(keeper) { @events.add("a successor with an earlier part") }
  }
}

// Someone sends a follow-up, and may open it first.
fn Game.follow_up(edit self, paper: Paper) {
  anyone = pick(edit @rng, people)
  name = @pick_condition(paper, anyone)
  keeper = @model.keeper(paper, name) else anyone
  if @rng.chance(0.2) { @send_deputies(paper, keeper) }
  deed = @pick_deed(paper, name)
  user = @pick_sender(paper, deed, keeper, anyone)
  revision = if @rng.chance(0.9) { paper.revision } else { @rng.between(1, paper.revision + 1) }
  @record_handover(paper, name, keeper, user)

  if @rng.chance(0.6) {
    @compare(user, :open(paper.number, none, if @rng.chance(0.7) { keeper } else { none }))
  }

  @compare(user, :follow_up(paper.number, revision, name, deed, "Remark {@rng.below(999)}"))
}

// The approver leaves, and so may the holder of each condition. Someone who has opened it may
// become the author's boss.
fn Game.lose_keepers(edit self, paper: Paper) {
  @change_chart()
  leavers = paper.conditions.keys().filter(_ => @rng.chance(0.7)) + [paper.approver()]
  for name in leavers { @model.chart = without(@model.chart, name) }

  edit remaining = @model.chart.people
  if remaining.find_where(it => it.name == paper.author) is some(author)
      and remaining[..author].find_last_where(it => paper.opened_for.has(it.name)) is some(reader)
      and @rng.chance(0.7) {
    remaining[author].boss = remaining[reader].name
    remaining[reader].limit = paper.draft.cost
  }

  @chart = Chart(@model.chart)
}

// Whether they could waive it now, after trying to open it.
fn Game.could_settle(self, user: Name, paper: Paper, condition: Text) -> Bool {
  var trial = copy self
  _ = trial.reply_to(user, :open(paper.number, none, none))
  trial.reply_to(user, :follow_up(paper.number, paper.revision, condition, :waived, "No need"))
    .starts_with("OK")
}

// Whoever the model names, just one person can settle each condition, so long as someone could
// approve the proposal today.
fn Game.check_conditions_can_be_settled(edit self, paper: Paper) {
  if not paper.is_approved() { return }
  route = @reply_to(paper.author, :route(Draft { ..paper.draft, departments: [] }))
  for name, condition in paper.conditions {
    if condition.is_settled() { continue }
    count = @model.chart.people.count(person => @could_settle(person.name, paper, name))
    expect count == 1 or (count == 0 and route == "ERR no_approver")
  }
}

fn Game.take_followup_turn(edit self, paper: Paper) {
  if @rng.chance(0.3) { @check_conditions_can_be_settled(paper) }
  name = pick(edit @rng, people)
  match @rng.below(21) {
    0 | 1 => @change_chart()
    2 | 3 => if @model.absences.has(name) { @compare(name, :back(name)) } else { @send_away(name) }
    4 | 5 => @compare(@rng.choice(paper.opened_for.keys()) else name, any_move(edit @rng, paper))
    6 => @compare(paper.author, any_move(edit @rng, paper))
    7 => @lose_keepers(paper)
    else => @follow_up(paper)
  }

  @compare_views(paper)
}

fn play_conditions(seed: u64) -> Set<Text> {
  var game = new_game(seed)
  for author in game.rng.sample(people, 2) {
    game.compare(author, :submit(any_draft(edit game.rng)))
  }

  for turn in 0..70 {
    paper = game.rng.choice(game.model.current()) else break
    if turn >= 20 {
      game.take_followup_turn(paper)
      continue
    }

    match game.rng.below(10) {
      0 => game.compare(paper.author, :revise(paper.number, paper.revision, paper.draft))
      1 => game.follow_up(paper)
      else => game.consent(paper)
    }
  }

  game.compare_every_circular()
  game.events
}

test "the server agrees with a plain model, in games that reach every follow-up and its refusals" {
  set_time_limit(120s)
  games = List.filled_by(150, seed => play_conditions(u64(seed)))

  refusals = """
    not_found stale no_condition not_author own not_keeper settled reported unreported unopened
    sealed not_deputy second_stop
    """
  events: List<Text> = [
    "approved_conditions_settled",
    "a deputy's answer",
    "a report for a leaver",
    "a report for a successor",
    "a successor's deputy",
    "a successor with an earlier part",
  ]
  expect rare_in(games, events, refusals) == []
}

test "the server agrees with a plain model, in any game about conditions" (seed: u64) {
  set_time_limit(120s)
  _ = play_conditions(seed)
}
