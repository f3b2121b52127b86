// Why a request was refused. The client gets "ERR", the case's name and the explanation.
pub table Refusal | explanation: Str {
  unknown         | "that isn't a command in UTF-8"
  malformed       | "an argument is missing, extra or malformed"
  too_long        | "the request is too long"
  unauthorized    | "begin with LOGIN and a valid token"
  no_department   | "the chart has no such department"
  no_approver     | "none of the author's superiors may approve that much"
}

pub fn Refusal.reply(self) -> Text { "ERR {@name} {@explanation}" }
