// The returns that are waiting for someone.
import server/backend { User }
import ../share/returning { Stage }
import ./access
import ./access { Step }
import ./lists { ReturnRow, return_row }
import ./state { State }

const cards_per_lane = 10

// `is_yours` says whether the user can take the step that the return is waiting for.
pub data Card { row: ReturnRow, is_yours: Bool, is_barred: Bool }

// `cards` has only the oldest few of the `total`, with the user's own first.
pub data Lane { key stage: Stage, total: Int, yours: Int, cards: List<Card> }

export query lanes(user: User, db: State) -> List<Lane> {
  [
    lane(db, user, :to_inspect, :grade),
    lane(db, user, :appealed, :decide),
    lane(db, user, :to_pay, :pay),
  ]
}

fn lane(db: State, user: User, stage: Stage, step: Step) -> Lane {
  var cards = List<Card>()
  for row in access.returns(db, user).all_with_key(it => it.stage, stage.name) {
    saved = row.value()
    cards.push(Card {
      row: return_row(db, user, row.key(), saved),
      is_yours: access.steps(db, user, saved).has(step),
      is_barred: access.bar_notice(db, user, saved) is not none,
    })
  }

  (total, yours) = (cards.size, cards.count(card => card.is_yours))
  cards.sort_by(card => not card.is_yours)
  cards.truncate(cards_per_lane)
  Lane { stage, total, yours, cards }
}
