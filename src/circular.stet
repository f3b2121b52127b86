// The sheet that goes round with one wording, and the rules for seeing and sealing it. Other
// modules can't write its fields, and each method makes its own checks.
part opening, conditions

import server/store
import ./attendance { Attendance, in_person, Mandate }
import ./chart { Chart }
import ./refusal { Refusal }
import ./route { Route, Stop }
import ./terms { Edition, Name, Phrase, Yen }
import ./wording { Fingerprint, Wording }

pub const max_revisions = 100

pub table Verdict | is_consent: Bool {
  agreed          | true
  approved        | true
  returned        | false
  rejected        | false
}

// The remark is the condition of a consent, or else the reason for withholding it.
pub data Opinion { verdict: Verdict, remark: Phrase? = none }

// The reader or the giver is the stop's holder, or else their deputy. An opening's holder may also
// be a successor, who needn't have a stop.
pub data Opening { reader: Name, holder: Name }

pub data Seal {
  giver: Name,
  holder: Name,
  opinion: Opinion,
  at: Moment,
  fingerprint: Fingerprint,
  // Who declared the holder's absence. It's none if given in person, or saved by an older build.
  away_by: Name? = none,
}

pub type Status =
  | circulating
  | returned
  | approved
  | approved_with_conditions
  | approved_conditions_settled
  | rejected
  | withdrawn
  | superseded  // A later revision has replaced it.

pub type Circular {
  pub readonly edition: Edition,
  pub readonly author: Name,
  pub readonly cost: Yen,
  pub readonly fingerprint: Fingerprint,
  pub readonly route: Route,
  pub readonly openings: List<Opening> = [],
  pub readonly seals: List<Seal> = [],
  pub readonly is_withdrawn: Bool = false,
  pub readonly is_superseded: Bool = false,
  pub readonly followup_count: Size = 0,
  pub readonly progress: List<Progress> = [],
  pub readonly bookmarks: List<Bookmark> = [],
}
  // **Own proposal.** The author has no seal on it, in any name, and none is given in theirs.
  claim every seal in @seals { seal.giver != @author and seal.holder != @author }
  claim not @route.has(@author)

  // **Exact wording.** Each seal bears this wording's fingerprint, and its giver opened it.
  // allow(slow-guard): a route is as long as the operator's chart makes it
  claim every seal in @seals {
    seal.fingerprint == @fingerprint
      and @openings.has(Opening { reader: seal.giver, holder: seal.holder })
  }

  // **Approver last.** If it has been opened by or for the approver, every other stop has agreed.
  // allow(slow-guard): a route is as long as the operator's chart makes it
  claim every opening in @openings {
    if opening.reader == @route.approver.holder or opening.holder == @route.approver.holder {
      every stop in @route.consulted {
        any seal in @seals {
          seal.holder == stop.holder and seal.opinion.verdict is :agreed
        }
      }
    }
  }

  // So that an approver's deputy can't have read it earlier for another stop, nobody has two. A
  // deputy has no stop of their own, so an opening in their own name, as a successor, is for none.
  // allow(slow-guard): a route is as long as the operator's chart makes it
  claim every opening in @openings {
    if opening.reader != opening.holder {
      not @route.has(opening.reader) and every other in @openings {
        if other.reader == opening.reader {
          other.holder == opening.holder or other.holder == other.reader
        }
      }
    }
  }

  // allow(slow-guard): a route is as long as the operator's chart makes it
  claim every seal in @seals { @route.has(seal.holder) }

  // Nobody counts as having read a follow-up that hasn't been made yet.
  claim every bookmark in @bookmarks { bookmark.followup_count <= @followup_count }

  // Only the approver's stop decides it.
  claim every seal in @seals {
    if seal.opinion.verdict is :approved | :rejected { seal.holder == @route.approver.holder }
  }

  // No seal follows a return or a decision, and what's decided isn't withdrawn or replaced.
  claim every i in 0..@seals.size - 1 { @seals[i].opinion.verdict is :agreed }
  claim every seal in @seals {
    if seal.opinion.verdict is :approved | :rejected { not @is_withdrawn and not @is_superseded }
  }

// Every stop before the approver's has a seal that agrees, with or without a condition.
spec fn Circular.all_have_agreed(self) -> Bool {
  every stop in @route.consulted {
    any seal in @seals {
      seal.holder == stop.holder and seal.opinion.verdict is :agreed
    }
  }
}

spec fn Circular.approver_has(self, verdict: Verdict) -> Bool {
  any seal in @seals {
    seal.holder == @route.approver.holder and seal.opinion.verdict == verdict
  }
}

spec fn Circular.is_circulating(self) -> Bool {
  not @is_superseded
    and not @is_withdrawn
    and every seal in @seals { seal.opinion.verdict is :agreed }
}

// This person has a stop, and every stop with an earlier step has agreed.
pub spec fn Circular.has_come_to(self, holder: Name) -> Bool {
  if holder == @route.approver.holder { return @all_have_agreed() }
  own = @route.consulted.first_where(stop => stop.holder == holder) else return false
  every stop in @route.consulted {
    if stop.step < own.step {
      any seal in @seals {
        seal.holder == stop.holder and seal.opinion.verdict is :agreed
      }
    }
  }
}

// The actor is neither the author nor bound to another stop.
spec fn Circular.is_free_for(self, actor: Name, holder: Name) -> Bool {
  actor != @author
    and if actor != holder {
      not @route.has(actor) and every opening in @openings {
        if opening.reader == actor { opening.holder == holder or opening.holder == actor }
      }
    }
}

// It's the holder's turn to seal, and the actor could take it.
pub spec fn Circular.awaits(self, actor: Name, holder: Name) -> Bool {
  @is_circulating()
    and @has_come_to(holder)
    and (every seal in @seals { seal.holder != holder })
    and @is_free_for(actor, holder)
}

pub Circular is store.Row

pub fn Circular.new(
  chart: Chart,
  edition: Edition,
  author: Name,
  text: Wording,
  objectors: Set<Name>,
) -> Circular {
  claim if succeeds {
    result.cost == text.cost
      and result.seals.is_empty()
      and result.openings.is_empty()
      and route.is_adequate(
        result.route,
        chart,
        author,
        text.cost,
        text.departments,
        name => objectors.has(name),
      )
  }

  Circular {
    edition,
    author,
    cost: text.cost,
    fingerprint: text.fingerprint(edition, author),
    route: route.derive(chart, author, text.cost, text.departments, objectors),
  }
}

// ## Progress

pub fn Circular.status(self) -> Status {
  // Nothing counts as approved over a missing consultation.
  claim if result is :approved | :approved_with_conditions | :approved_conditions_settled {
    @all_have_agreed()
  }

  // It's approved or rejected exactly if the approver's seal says so.
  claim (result is :approved | :approved_with_conditions | :approved_conditions_settled)
    == @approver_has(:approved)
  claim (result is :rejected) == @approver_has(:rejected)

  // An approval is plain exactly if nobody set a condition.
  claim if @approver_has(:approved) {
    (result is :approved) == every seal in @seals { seal.opinion.remark is none }
  }

  // It's settled exactly if it has conditions, and each has been cleared or waived.
  claim (result is :approved_conditions_settled)
    == (@approver_has(:approved)
      and (any seal in @seals { seal.opinion.remark is not none })
      and every seal in @seals {
        if seal.opinion.remark is not none {
          @progress_of(seal.holder).standing is :cleared | :waived
        }
      })

  claim (result is :circulating) == @is_circulating()
  claim (result is :superseded) == @is_superseded
  claim (result is :withdrawn) == (@is_withdrawn and not @is_superseded)

  if @is_superseded { return :superseded }
  if @is_withdrawn { return :withdrawn }
  if @has_verdict(:rejected) { return :rejected }
  if @has_verdict(:approved) {
    if @seals.all(seal => seal.opinion.remark is none) { return :approved }
    return if @has_unsettled() { :approved_with_conditions } else { :approved_conditions_settled }
  }

  if @has_verdict(:returned) { :returned } else { :circulating }
}

fn Circular.has_verdict(self, verdict: Verdict) -> Bool {
  @seals.any(seal => seal.opinion.verdict == verdict)
}

pub fn Circular.is_sealed_for(self, holder: Name) -> Bool {
  @seals.any(seal => seal.holder == holder)
}

pub fn Circular.is_opened_for(self, holder: Name) -> Bool {
  @openings.any(opening => opening.holder == holder)
}

fn Circular.has_consent_of(self, holder: Name) -> Bool {
  @seals.any(seal => seal.holder == holder and seal.opinion.verdict.is_consent)
}

// Whether it has come as far as this person's stop. It stays true after they've sealed.
fn Circular.has_reached(self, holder: Name) -> Bool {
  claim result == @has_come_to(holder)

  consulted = @route.consulted
  if holder == @route.approver.holder { return consulted.all(it => @has_consent_of(it.holder)) }
  own = consulted.first_where(it => it.holder == holder) else return false
  consulted.all(it => it.step >= own.step or @has_consent_of(it.holder))
}

pub fn Circular.is_turn_of(self, holder: Name) -> Bool {
  claim result
    == (@is_circulating()
      and @has_come_to(holder)
      and every seal in @seals { seal.holder != holder })

  not @is_sealed_for(holder) and @status() is :circulating and @has_reached(holder)
}

// ## Objections

// A stop that lists this department has been sealed with a return or a condition.
pub spec fn Circular.has_objection_from(self, department: Name) -> Bool {
  any stop in @route.consulted + [@route.approver] {
    stop.departments.has(department) and any seal in @seals {
      seal.holder == stop.holder
        and (seal.opinion.verdict is :returned
          or (seal.opinion.verdict is :agreed | :approved and seal.opinion.remark is not none))
    }
  }
}

fn Opinion.is_objection(self) -> Bool {
  @verdict is :returned or (@verdict.is_consent and @remark is not none)
}

// Returns the departments that have objected to this revision.
pub fn Circular.objectors(self) -> List<Name> {
  claim every name: Name { result.has(name) == @has_objection_from(name) }

  holders = Set.of(@seals.filter(seal => seal.opinion.is_objection()).map(seal => seal.holder))
  prove every name: Name {
    holders.has(name) == any seal in @seals { seal.holder == name and seal.opinion.is_objection() }
  }

  objecting = @route.stops().filter(stop => holders.has(stop.holder))
  departments = objecting.flat_map(stop => stop.departments)
  prove every name: Name {
    departments.has(name) == any stop in objecting { stop.departments.has(name) }
  }

  departments
}

// ## Who may see it

pub spec fn Circular.admits(self, name: Name) -> Bool {
  name == @author or @has_come_to(name) or any opening in @openings { opening.reader == name }
}

// This person is to decide the current revision, which still lacks a consent and isn't withdrawn.
pub spec fn Circular.keeps_waiting(self, name: Name) -> Bool {
  not @is_superseded
    and not @is_withdrawn
    and name == @route.approver.holder
    and not @all_have_agreed()
}

// A deputy or a successor sees it only by opening it, which leaves a record.
pub fn Circular.is_visible_to(self, name: Name) -> Bool {
  claim result == @admits(name)

  name == @author or @has_reached(name) or @openings.any(it => it.reader == name)
}

fn Circular.is_withheld_from(self, name: Name) -> Bool {
  not @is_withdrawn and name == @route.approver.holder and not @has_reached(name)
}

// Whether someone may see one of a proposal's circulars, given with all of its later revisions.
// Whoever sees a revision may look back at the earlier ones. But the current approver sees none of
// them until the consultations end or it's withdrawn.
pub fn may_see(viewer: Name, from_there_on: [Circular]) -> Bool {
  claim if from_there_on.last() is some(latest) and viewer == latest.route.approver.holder {
    result
      == if latest.is_withdrawn {
        any sheet in from_there_on { sheet.admits(viewer) }
      } else {
        latest.all_have_agreed()
      }
  }

  current = from_there_on.last() else return false
  not current.is_withheld_from(viewer) and from_there_on.any(sheet => sheet.is_visible_to(viewer))
}

// ## Sealing

// Returns for whom this person has opened it as a deputy, or else their own name.
pub fn Circular.holder_served_by(self, actor: Name) -> Name {
  @openings.first_where(it => it.reader == actor and it.holder != actor)?.holder else actor
}

// Returns the refusal for someone who asks to take a turn that isn't there to take.
fn Circular.why_no_turn(self, mandate: Mandate) -> Refusal {
  holder = mandate.holder
  if @is_superseded { return :stale }
  if mandate.actor == @author or holder == @author { return :own }
  if @is_sealed_for(holder) { return :sealed }
  if @has_reached(holder) or @is_opened_for(holder) { :ended } else { :not_found }
}

pub spec fn Circular.accepts(
  self,
  chart: Chart,
  giver: Name,
  holder: Name,
  verdict: Verdict,
) -> Bool {
  is_approver = holder == @route.approver.holder
  @awaits(giver, holder) and @openings.has(Opening { reader: giver, holder }) and match verdict {
    :agreed => not is_approver
    :approved | :rejected => is_approver and chart.may_approve(holder, @cost)
    :returned => true
  }
}

pub fn Circular.seal(edit self, chart: Chart, mandate: Mandate, opinion: Opinion, now: Moment) {
  // It adds exactly one seal, which says who acted for whom, to a stop that had none.
  spec given = Seal {
    giver: mandate.actor,
    holder: mandate.holder,
    opinion,
    at: now,
    fingerprint: old @fingerprint,
    away_by: mandate.away_by,
  }

  claim @seals == if succeeds { old @seals + [given] } else { old @seals }
  claim if succeeds {
    every earlier in old @seals { earlier.holder != mandate.holder }
  }

  // Nothing is sealed once it has been replaced, withdrawn, returned or decided.
  claim if succeeds {
    not old @is_superseded
      and not old @is_withdrawn
      and every earlier in old @seals { earlier.opinion.verdict is :agreed }
  }

  // **Limits.** A decision is within the limit of the person in whose name it's given.
  claim if succeeds and opinion.verdict is :approved | :rejected {
    chart.may_approve(mandate.holder, @cost)
  }

  // **Turns.** It's accepted exactly if it's this stop's turn, the giver has opened it for that
  // stop, and the verdict is one that the stop may give.
  claim succeeds == (old self).accepts(chart, mandate.actor, mandate.holder, opinion.verdict)

  giver = mandate.actor
  holder = mandate.holder
  if giver == @author or not @is_turn_of(holder) { fail @why_no_turn(mandate) }
  if not @openings.has(Opening { reader: giver, holder }) { fail Refusal.unopened }
  is_approver = holder == @route.approver.holder
  match opinion.verdict {
    :agreed => if is_approver { fail Refusal.wrong_verdict }
    :approved | :rejected => if not is_approver { fail Refusal.wrong_verdict }
    :returned => {}
  }

  // The chart may have changed since the route was derived.
  if opinion.verdict is :approved | :rejected and not chart.may_approve(holder, @cost) {
    fail Refusal.over_limit
  }

  @seals.push(Seal {
    giver,
    holder,
    opinion,
    at: now,
    fingerprint: @fingerprint,
    away_by: mandate.away_by,
  })
}

// ## What the author may do

// This stop has no seal, and its holder isn't in the chart.
fn Circular.is_vacant(self, chart: Chart, stop: Stop) -> Bool {
  not chart.has(stop.holder) and not @is_sealed_for(stop.holder)
}

// Returns the vacant stops' holders, in the route's order. INBOX asks this of every proposal that
// its author has circulating, so it doesn't copy the route, as `stops` would.
pub fn Circular.leavers(self, chart: Chart) -> List<Name> {
  var names = @route.consulted.filter(stop => @is_vacant(chart, stop)).map(stop => stop.holder)
  if @is_vacant(chart, @route.approver) { names.push(@route.approver.holder) }
  names
}

pub fn Circular.needs_author(self, chart: Chart) -> Bool {
  match @status() {
    :circulating => not @leavers(chart).is_empty()
    :returned => true
    else => @has_condition(:outstanding)
  }
}

fn Circular.check_undecided(self, user: Name) {
  if user != @author { fail Refusal.not_author }
  if @is_superseded { fail Refusal.stale }
  if @status() is not (:circulating | :returned) { fail Refusal.ended }
}

// Retires this circular, and returns the one for the new wording, which starts with no seals.
pub fn Circular.revise(
  edit self,
  chart: Chart,
  user: Name,
  text: Wording,
  objectors: Set<Name>,
) -> Circular {
  // **Rerouting.** The new route suits the new cost, and no seal or opening carries over.
  claim if succeeds {
    @is_superseded
      and result.author == @author
      and result.cost == text.cost
      and result.seals.is_empty()
      and result.openings.is_empty()
      and route.is_adequate(
        result.route,
        chart,
        @author,
        text.cost,
        text.departments,
        name => objectors.has(name),
      )
  }

  // The cost of something that has been decided can't be changed.
  claim if any seal in old @seals { seal.opinion.verdict is :approved | :rejected } { fails }

  @check_undecided(user)
  if @edition.revision >= max_revisions { fail Refusal.too_many_revisions }
  next = Circular(
    chart,
    Edition { ..@edition, revision: @edition.revision + 1 },
    @author,
    text,
    objectors,
  )
  @is_superseded = true
  next
}

pub fn Circular.withdraw(edit self, user: Name) {
  @check_undecided(user)
  @is_withdrawn = true
}
