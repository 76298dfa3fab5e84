// Who may see and do what. Queries and mutations get their rows from these functions, and don't
// test the user themselves.
import calls
import server/backend { Tx, User }
import ./roles
import ./roles { Duty }
import ./state { Stamp }

pub fn may(user: User, duty: Duty) -> Bool { roles.with_rank(user.role).may(duty) }

table not_your_duty(duty: Duty) -> Str {
  :serve   => "That's for agents and managers."
  :inspect => "That's for inspectors and managers."
  :manage  => "That's for managers."
}

pub fn permit(user: User, duty: Duty) {
  if not may(user, duty) { fail calls.forbidden(not_your_duty(duty)) }
}

// Signs what the caller is doing.
pub fn stamp(tx: Tx) -> Stamp { Stamp { user_id: tx.user_id, at: tx.now } }
