// A plain model of the desk, written from README.md and NOTES.md. It shares only the chart file's
// records with the server, so that a slip in one isn't in both. games.tests compares the two.
import codec
import sha256
import ./chart { ChartFile }

pub data Draft { cost: Int, departments: List<Text>, title: Text, line: Text }

pub type Move =
  | route(Draft)
  | submit(Draft)
  | revise(number: Int, revision: Int, draft: Draft)
  | withdraw(number: Int, revision: Int)
  | open(number: Int, revision: Int?, holder: Text?)
  | seal(number: Int, revision: Int, verdict: Verdict, remark: Text?)
  | follow_up(number: Int, revision: Int, name: Text, deed: Deed, remark: Text)
  | show(number: Int, revision: Int?)
  | inbox(after: Int)
  | mine(after: Int)
  | conditions(after: Int)
  | sealed(after: Int)
  | away(Text)
  | back(Text)
  | absent

pub table Verdict | verb: Str | remark_label: Str {
  agreed          | "AGREE"   | "condition"
  approved        | "APPROVE" | "condition"
  returned        | "RETURN"  | "reason"
  rejected        | "REJECT"  | "reason"
}

pub table Deed | verb: Str | remark_label: Str? {
  reported     | "REPORT"  | "evidence"
  cleared      | "CLEAR"   | none
  refused      | "REFUSE"  | "reason"
  waived       | "WAIVE"   | "reason"
}

pub data Refused { word: Text }

fn need(condition: Bool, word: Str) {
  if not condition { fail Refused { word } }
}

pub fn commas(names: [Text]) -> Text {
  if names.is_empty() { "-" } else { names.join(",") }
}

// ## One revision

// The people of one stage read in parallel, and the last stage is the approver.
pub data Stage { role: Text, names: List<Text> }

pub data Condition {
  text: Text,
  state: Text = "outstanding",
  report_count: Int = 0,
  readers: List<(Text, Text)> = [],  // Who has opened it since the last report, and for whom.
}

pub fn Condition.is_settled(self) -> Bool { @state is "cleared" | "waived" }

pub data Paper {
  number: Int,
  revision: Int,
  author: Text,
  draft: Draft,
  stages: List<Stage>,
  heads: List<(Text, Text)>,  // Each affected department, and its head.
  status: Text = "circulating",
  opened_for: Map<Text, Text> = Map(),
  successors: List<Text> = [],  // Those who have opened it as one.
  verdicts: Map<Text, Verdict> = Map(),
  conditions: Map<Text, Condition> = Map(),  // By their stops' holders, in the order sealed.
  objectors: List<Text> = [],  // The departments that have objected to it or an earlier revision.
  seal_lines: List<Text> = [],
  listed_seals: List<(List<Text>, Text)> = [],  // Whose SEALED has each seal, and its words there.
  followup_lines: List<Text> = [],
}

pub fn Paper.label(self) -> Text { "{@number}.{@revision}" }

fn Paper.receipt(self) -> Text { "OK {@label()} {@status}" }

fn Paper.summary(self) -> Text { "cost={@draft.cost} title={@draft.title}" }

pub fn Paper.approver(self) -> Text { @stages[@stages.size - 1].names[0] }

pub fn Paper.is_approved(self) -> Bool { @status.starts_with("approved") }

fn Paper.reached(self) -> List<Text> {
  var names = List<Text>()
  for stage in @stages {
    names.extend(stage.names)
    if not stage.names.all(name => @verdicts.get(name) is some(:agreed)) { break }
  }

  names
}

pub fn Paper.is_seen_by(self, name: Text) -> Bool {
  name == @author or @reached().has(name) or @opened_for.has(name) or @successors.has(name)
}

pub fn Paper.is_kept_from(self, name: Text) -> Bool {
  name == @approver() and @status != "withdrawn" and not @reached().has(name)
}

// Returns why the actor can't take the holder's stop now, supposing that they may act for them.
fn Paper.obstacle(self, actor: Text, holder: Text, has_report: Bool = false) -> Str? {
  if @status == "superseded" { return "stale" }
  if @author == actor or @author == holder { return "own" }
  has_part = (@reached() + @successors + @opened_for.values()).has(holder)
  if not has_part and not has_report { return "not_found" }
  if @verdicts.has(holder) and not has_report { return "sealed" }
  if @status != "circulating" and not has_report { return "ended" }
  if actor != holder and @stages.any(stage => stage.names.has(actor)) { return "second_stop" }
  if actor != holder and (@opened_for.get(actor) else holder) != holder {
    "second_stop"
  } else {
    none
  }
}

fn Paper.wording(self) -> Text {
  "proposal {@label()}\nauthor {@author}\ncost {@draft.cost}\n"
    + "departments {commas(@draft.departments.sorted())}\ntitle {@draft.title}\n| {@draft.line}\n"
}

fn Paper.fingerprint(self) -> Text { codec.hex(sha256.sha256(@wording())) }

// Returns each holder, and the line for their stop.
fn Paper.stops(self) -> List<(Text, Text)> {
  var stops = List<(Text, Text)>()
  for at, stage in @stages {
    for name in stage.names {
      departments = commas(@heads.filter(it => it.1 == name).map(it => it.0))
      stops.push((name, "stop {at + 1} {stage.role} {name} departments={departments}"))
    }
  }

  stops
}

fn Paper.progress(self, holder: Text) -> Str {
  if @verdicts.has(holder) { return "sealed" }
  if @status != "circulating" { return "unsealed" }
  if @opened_for.values().has(holder) { return "opened" }
  if @reached().has(holder) { "due" } else { "waiting" }
}

// ## The company

pub data Model {
  chart: ChartFile,
  proposals: List<List<Paper>> = [],
  absences: Map<Text, (Text, Moment)> = Map(),  // Who said that each one is away, and when.
}

pub fn Model.employs(self, name: Text) -> Bool { @chart.people.any(it => it.name == name) }

fn Model.superiors(self, name: Text) -> List<Text> {
  boss = @chart.people.first_where(it => it.name == name)?.boss else return []
  List.filled(1, "{boss}") + @superiors(boss)
}

fn Model.limit(self, name: Text) -> Int {
  @chart.people.first_where(it => it.name == name)?.limit else -1
}

fn Model.is_deputy(self, name: Text, holder: Text) -> Bool {
  @chart.people.any(it => it.name == holder and it.deputies.any(deputy => deputy == name))
}

fn Model.may_act(self, actor: Text, holder: Text) -> Bool {
  actor == holder or (@absences.has(holder) and @is_deputy(actor, holder))
}

pub fn Model.keeper(self, paper: Paper, name: Text) -> Text? {
  var names: List<Text> = [name, paper.approver()]
  names += @superiors(paper.author).filter(it => paper.draft.cost <= @limit(it))
  names.first_where(it => @employs(it))
}

pub fn Model.is_successor(self, paper: Paper, user: Text) -> Bool {
  paper.is_approved()
    and user != paper.approver()
    and paper.conditions.any(
      (name, it) => not it.is_settled() and user != name and @keeper(paper, name) == user
    )
}

fn Model.obstacle_to_opening(self, paper: Paper, actor: Text, holder: Text) -> Str? {
  has_report =
    paper.conditions.any((name, it) => it.state == "reported" and @keeper(paper, name) == holder)
  paper.obstacle(actor, holder, has_report)
}

// Returns those for whom the actor could open this revision now, starting with the actor.
pub fn Model.holders(self, paper: Paper, actor: Text) -> List<Text> {
  names = List.filled(1, actor) + @absences.keys().sorted().filter(name => name != actor)
  names.filter(
    holder => @may_act(actor, holder) and @obstacle_to_opening(paper, actor, holder) is none
  )
}

fn Model.new_paper(
  self,
  number: Int,
  revision: Int,
  author: Text,
  draft: Draft,
  objectors: [Text] = [],
) -> Paper {
  for name in draft.departments {
    need(@chart.departments.any(it => it.name == name), "no_department")
  }

  var heads = List<(Text, Text)>()
  for department in @chart.departments {
    is_compulsory = department.consulted_from is some(low) and draft.cost >= low
    if is_compulsory or objectors.has(department.name) or draft.departments.has(department.name) {
      heads.push((department.name, department.head))
    }
  }

  var early = List<Stage>(), late = List<Stage>(), heard: List<Text> = [author]
  for boss in @superiors(author) {
    is_past_a_head = @chart.departments.any(it => heard.has(it.head))
    heard.push(boss)
    if draft.cost > @limit(boss) {
      edit side = if is_past_a_head { late } else { early }
      side.push(Stage { role: "manager", names: [boss] })
      continue
    }

    names = Set.of(heads.map(it => it.1).filter(head => not heard.has(head))).keys()
    if not names.is_empty() { early.push(Stage { role: "consultant", names }) }
    late.push(Stage { role: "approver", names: [boss] })
    return Paper { number, revision, author, draft, stages: early + late, heads, objectors }
  }

  fail Refused { word: "no_approver" }
}

// ## Requests

// Returns a revision that the viewer may see.
fn Model.find(self, viewer: Text, number: Int, revision: Int?) -> Paper {
  papers = @proposals.get(number - 1) else fail Refused { word: "not_found" }
  current = papers[papers.size - 1]
  wanted = revision else papers.size
  need(papers.any(it => it.revision >= wanted and it.is_seen_by(viewer)), "not_found")
  need(not current.is_kept_from(viewer), "not_found")
  papers[wanted - 1]
}

fn Model.save(edit self, paper: Paper) -> Text {
  @proposals[paper.number - 1][paper.revision - 1] = paper
  paper.receipt()
}

fn listing(lines: [Text]) -> Text { (List.filled(1, "OK {lines.size}") + lines).join("\n") }

fn Model.show(self, paper: Paper) -> Text {
  var text = "{paper.wording()}fingerprint {paper.fingerprint()}\nstatus {paper.status}"
  for (holder, line) in paper.stops() { text.add("\n{line} {paper.progress(holder)}") }
  for earlier in @proposals[paper.number - 1][..paper.revision] {
    kind = if earlier.status == "superseded" { "void" } else { "seal" }
    for line in earlier.seal_lines { text.add("\n{kind} {earlier.label()} {line}") }
  }

  if paper.is_approved() {
    for name, condition in paper.conditions { text.add("\ncondition {name} {condition.state}") }
    for line in paper.followup_lines { text.add("\nfollowup {paper.label()} {line}") }
  }

  "OK {text.lines().size}\n{text}"
}

fn Model.open(edit self, user: Text, number: Int, revision: Int?, named: Text?) -> Text {
  need(@may_act(user, named else user), "not_deputy")
  inherited = @current().filter(it => it.number == number and @is_successor(it, named else user))
  var paper: Paper = if inherited is [kept] {
    copy kept
  } else {
    @find(named else user, number, if named is none { revision } else { none })
  }

  is_successor = not inherited.is_empty() and (named else user) == user
  holder: Text = if is_successor { user } else { named else paper.opened_for.get(user) else user }
  need(@may_act(user, holder), "not_deputy")
  obstacle = if is_successor { none } else { @obstacle_to_opening(paper, user, holder) }
  need(named is none or obstacle is none or paper.is_seen_by(user), "not_found")
  need((revision else 1) <= paper.revision, "not_found")
  need(revision is none or revision == paper.revision, "stale")
  if obstacle is some(word) { fail Refused { word } }
  if is_successor { paper.successors.push(user) } else { paper.opened_for[user] = holder }
  for _, edit condition in paper.conditions { condition.readers.push((user, holder)) }
  _ = @save(paper)
  @show(paper)
}

fn Model.givers(self, user: Text, holder: Text) -> Text {
  if user == holder { "by={user}" } else { "by={user} for={holder} away_by={@absences[holder].0}" }
}

fn Model.seal(
  edit self,
  user: Text,
  take paper: Paper,
  verdict: Verdict,
  remark: Text?,
  now: Moment,
) -> Text {
  holder: Text = paper.opened_for.get(user) else user
  need(@may_act(user, holder), "not_deputy")
  if paper.obstacle(user, holder) is some(word) { fail Refused { word } }
  need(paper.opened_for.has(user), "unopened")
  need(
    verdict == :returned or (verdict == :agreed) == (holder != paper.approver()),
    "wrong_verdict",
  )
  need(verdict is :agreed | :returned or paper.draft.cost <= @limit(holder), "over_limit")

  givers = @givers(user, holder)
  ending = if remark is some(words) { " {verdict.remark_label}={words}" } else { "" }
  paper.seal_lines.push(
    "{verdict.name} {givers} at={now} fingerprint={paper.fingerprint()}{ending}"
  )
  paper.listed_seals.push(([user, holder], "seal={verdict.name} {givers} at={now}"))
  paper.verdicts[holder] = verdict
  if verdict is :agreed | :approved and remark is some(text) {
    paper.conditions[holder] = Condition { text }
  }

  if verdict == :returned or (verdict == :agreed and remark is not none) {
    paper.objectors.extend(paper.heads.filter(it => it.1 == holder).map(it => it.0))
  }

  if verdict != :agreed { paper.status = verdict.name }
  if verdict == :approved and not paper.conditions.is_empty() {
    paper.status.add("_with_conditions")
  }

  @save(paper)
}

fn Model.follow_up(
  edit self,
  user: Text,
  take paper: Paper,
  name: Text,
  deed: Deed,
  remark: Text,
  now: Moment,
) -> Text {
  need(paper.status != "superseded", "stale")
  need(paper.is_approved() and paper.conditions.has(name), "no_condition")
  var holder = user
  if deed == :reported {
    need(user == paper.author, "not_author")
  } else {
    need(user != paper.author, "own")
    holder = @keeper(paper, name) else fail Refused { word: "not_keeper" }
    need(if deed == :waived { user == holder } else { @may_act(user, holder) }, "not_keeper")
  }

  edit condition = paper.conditions[name]
  need(not condition.is_settled(), "settled")
  if deed == :reported {
    need(condition.state == "outstanding", "reported")
    condition.readers.clear()
    condition.report_count += 1
    need(condition.report_count < 11, "too_many_reports")
  }

  if deed is :cleared | :refused {
    need(condition.state == "reported", "unreported")
    need(condition.readers.has((user, holder)), "unopened")
  }

  condition.state = if deed == :refused { "outstanding" } else { deed.name }
  ending = if deed.remark_label is some(label) { " {label}={remark}" } else { "" }
  paper.followup_lines.push("{name} {deed.name} {@givers(user, holder)} at={now}{ending}")
  if paper.conditions.all((_, it) => it.is_settled()) {
    paper.status = "approved_conditions_settled"
  }

  @save(paper)
}

fn check_undecided(user: Text, paper: Paper) {
  need(user == paper.author, "not_author")
  need(paper.status != "superseded", "stale")
  need(paper.status is "circulating" | "returned", "ended")
}

// Returns the current revision of each proposal whose number is greater than `after`.
pub fn Model.current(self, after: Int = 0) -> List<Paper> {
  @proposals.map(papers => papers[papers.size - 1]).filter(paper => paper.number > after)
}

fn Model.inbox_lines(self, user: Text, paper: Paper) -> List<Text> {
  ending = if paper.is_seen_by(user) { " {paper.summary()}" } else { "" }
  if user == paper.author and paper.status == "returned" {
    return ["{paper.label()} from={user} todo=revise{ending}"]
  }

  left = paper.stops().map(it => it.0).filter(it => not paper.verdicts.has(it) and not @employs(it))
  if user == paper.author and paper.status == "circulating" and not left.is_empty() {
    return ["{paper.label()} from={user} todo=revise left={commas(left)}{ending}"]
  }

  if user == paper.author
      and paper.is_approved()
      and paper.conditions.any((_, it) => it.state == "outstanding") {
    return ["{paper.label()} from={user} todo=report{ending}"]
  }

  todo = if paper.is_approved() { " todo=answer" } else { "" }
  @holders(paper, user).map(holder => {
    whose = if holder == user { "" } else { " for={holder}" }
    "{paper.label()} from={paper.author}{whose}{todo}{ending}"
  })
}

fn Model.condition_lines(self, user: Text, paper: Paper) -> List<Text> {
  if not paper.is_approved() or not paper.is_seen_by(user) { return [] }
  paper.conditions
    .filter(
      (name, it) => not it.is_settled() and (user == paper.author or @keeper(paper, name) == user)
    )
    .map((name, it) => "{paper.label()} {name} {it.state} from={paper.author} condition={it.text}")
}

fn sealed_lines(user: Text, papers: [Paper]) -> List<Text> {
  if papers[papers.size - 1].is_kept_from(user) { return [] }
  papers.flat_map(paper => {
    own = paper.listed_seals.filter(it => it.0.has(user))
    own.map(it => "{paper.label()} {paper.status} from={paper.author} {it.1} {paper.summary()}")
  })
}

pub fn Model.answer(edit self, user: Text, move: Move, now: Moment) -> Text fails Refused {
  match move {
    :route(draft) => listing(@new_paper(0, 0, user, draft).stops().map(it => it.1))
    :submit(draft) => {
      paper = @new_paper(@proposals.size + 1, 1, user, draft)
      @proposals.push([paper])
      paper.receipt()
    }
    :revise(number, revision, draft) => {
      paper = @find(user, number, revision)
      check_undecided(user, paper)
      next = @new_paper(number, revision + 1, user, draft, paper.objectors)
      _ = @save(Paper { ..paper, status: "superseded" })
      @proposals[number - 1].push(next)
      next.receipt()
    }
    :withdraw(number, revision) => {
      paper = @find(user, number, revision)
      check_undecided(user, paper)
      @save(Paper { ..paper, status: "withdrawn" })
    }
    :open(number, revision, holder) => @open(user, number, revision, holder)
    :seal(number, revision, verdict, remark) =>
      @seal(user, @find(user, number, revision), verdict, remark, now)
    :follow_up(number, revision, name, deed, remark) =>
      @follow_up(user, @find(user, number, revision), name, deed, remark, now)
    :show(number, revision) => @show(@find(user, number, revision))
    :inbox(after) => listing(@current(after).flat_map(paper => @inbox_lines(user, paper)))
    :mine(after) => {
      own = @current(after).filter(paper => paper.author == user)
      listing(own.map(paper => "{paper.label()} {paper.status} {paper.summary()}"))
    }
    :conditions(after) => listing(@current(after).flat_map(paper => @condition_lines(user, paper)))
    :sealed(after) => {
      later = @proposals.filter(papers => papers[0].number > after)
      listing(later.flat_map(papers => sealed_lines(user, papers)))
    }
    :away(name) | :back(name) => {
      is_over = @superiors(name).has(user) and not @is_deputy(user, name)
      need(user == name or is_over, "not_superior")
      if not @absences.has(name) { @absences[name] = (user, now) }
      if move is :back(_) { @absences.swap_remove(name) }
      "OK"
    }
    :absent => {
      staff = @absences.filter((name, _) => @employs(name))
      listing(staff.map((name, it) => "{name} by={it.0} since={it.1}").sorted())
    }
  }
}
