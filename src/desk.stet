// The returns that are waiting for someone.
import server/backend { User }
import ../share/returning { Stage }
import ./access
import ./access { Step }
import ./lists { ReturnRow, return_row }
import ./state { State }

const cards_per_lane = 10

// `is_yours` says whether the user can take the step that the return is waiting for.
pub data Card { row: ReturnRow, is_yours: Bool, is_barred: Bool }

// `cards` has only the oldest few of the `total`, with the user's own first.
pub data Lane { key stage: Stage, total: Int, yours: Int, cards: List<Card> }

export query lanes(user: User, db: State) -> List<Lane> {
  [
    lane(db, user, :to_inspect, :grade),
    lane(db, user, :appealed, :decide),
    lane(db, user, :to_pay, :pay),
  ]
}

fn lane(db: State, user: User, stage: Stage, step: Step) -> Lane {
  var waiting = List<(Int, Bool)>()
  for row in access.returns(db, user).all_with_key(it => it.stage, stage.name) {
    waiting.push((row.key(), access.steps(db, user, row.value()).has(step)))
  }

  (total, yours) = (waiting.size, waiting.count(((_, is_yours)) => is_yours))
  waiting.sort_by(((_, is_yours)) => not is_yours)
  waiting.truncate(cards_per_lane)
  cards = waiting.map(((number, is_yours)) => {
    saved = access.return_to_read(db, user, number)
    Card {
      row: return_row(db, user, number, saved),
      is_yours,
      is_barred: access.bar_notice(db, user, saved) is not none,
    }
  })

  Lane { stage, total, yours, cards }
}
