// Who may see and do what. Queries and mutations get their rows from these functions, and don't
// test the user themselves.
import server/backend { Tx }
import ./state { Stamp }

// Signs what the caller is doing.
pub fn stamp(tx: Tx) -> Stamp { Stamp { user_id: tx.user_id, at: tx.now } }
