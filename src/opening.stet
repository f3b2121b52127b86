// Who may open a circular. It's opened to do some *work*, which is a seal that's due or a report
// that awaits an answer. Work is offered in an inbox. Only a successor may open it with none, since
// they couldn't otherwise see a condition to waive it.
part of circular

// The holder has work on it, and the actor could do that work.
pub spec fn Circular.offers(self, chart: Chart, actor: Name, holder: Name) -> Bool {
  @awaits(actor, holder) or (@has_report_for(chart, holder) and @is_free_for(actor, holder))
}

pub spec fn Circular.permits_opening(self, chart: Chart, actor: Name, holder: Name) -> Bool {
  @offers(chart, actor, holder) or (actor == holder and @is_successor(chart, actor))
}

pub fn Circular.open(edit self, chart: Chart, mandate: Mandate) {
  claim succeeds == (old self).permits_opening(chart, mandate.actor, mandate.holder)
  claim every bookmark in @bookmarks {
    bookmark.reader == mandate.actor or (old @bookmarks).has(bookmark)
  }

  if not @may_open(chart, mandate) { fail @why_not_open(chart, mandate) }
  opening = Opening { reader: mandate.actor, holder: mandate.holder }
  if not @openings.has(opening) { @openings.push(opening) }
  if @is_approved() { @move_bookmark(mandate) }
}

pub fn Circular.may_open(self, chart: Chart, mandate: Mandate) -> Bool {
  claim result == @permits_opening(chart, mandate.actor, mandate.holder)

  @offers_work(chart, mandate) or (mandate.is_in_person() and @is_successor(chart, mandate.actor))
}

pub fn Circular.offers_work(self, chart: Chart, mandate: Mandate) -> Bool {
  claim result == @offers(chart, mandate.actor, mandate.holder)

  mandate.actor != @author and @has_work_for(chart, mandate.holder) and not @is_second_stop(mandate)
}

fn Circular.has_work_for(self, chart: Chart, holder: Name) -> Bool {
  if @is_approved() { @has_report_for(chart, holder) } else { @is_turn_of(holder) }
}

// Nobody opens it for two stops. Otherwise one person could give seals that are meant to be
// independent, or read it early as a consultant and then decide it.
fn Circular.is_second_stop(self, mandate: Mandate) -> Bool {
  (actor, holder) = (mandate.actor, mandate.holder)
  if mandate.is_in_person() { return false }
  @route.has(actor)
    or @openings.any(it => it.reader == actor and it.holder != holder and it.holder != actor)
}

fn Circular.why_not_open(self, chart: Chart, mandate: Mandate) -> Refusal {
  if mandate.actor != @author and @has_work_for(chart, mandate.holder) { return :second_stop }
  @why_no_turn(mandate)
}
