// Why a request was refused. The client gets "ERR", the case's name and the explanation.
pub table Refusal    | explanation: Str {
  unknown            | "that isn't a command in UTF-8"
  malformed          | "an argument is missing, extra or malformed"
  too_long           | "the request is too long"
  unauthorized       | "begin with LOGIN and a valid token"
  no_department      | "the chart has no such department"
  no_approver        | "none of the author's superiors may approve that much"
  not_found          | "there's no such proposal, or it hasn't reached you"
  own                | "nobody seals their own proposal"
  sealed             | "that stop has its seal already"
  ended              | "the proposal is no longer circulating"
  unopened           | "OPEN this revision before you seal it"
  wrong_verdict      | "a reader may AGREE or RETURN, and the approver APPROVE, REJECT or RETURN"
  over_limit         | "the approver's limit no longer covers the cost, so RETURN it to be rerouted"
  stale              | "a later revision has replaced that one"
  not_author         | "only the author may do that"
  too_many_revisions | "a proposal has at most 100 revisions, so withdraw it and submit another"
  not_deputy         | "you may act for someone only as their deputy, while they're away"
  second_stop        | "you already have a part in this revision, and nobody has two"
  not_superior       | "only that person may say so, or a superior who isn't their deputy"
  quota              | "your proposals have used up your 64 MiB"
  no_condition       | "that revision isn't approved, or has no condition of that name"
  not_keeper         | "that's for the condition's keeper, whose deputy may only answer a report"
  settled            | "that condition is settled already"
  reported           | "a report on that condition awaits an answer"
  unreported         | "no report on that condition awaits an answer"
  too_many_reports   | "a condition has at most 10 reports, so ask its keeper to waive it"
}

pub fn Refusal.reply(self) -> Text { "ERR {@name} {@explanation}" }
