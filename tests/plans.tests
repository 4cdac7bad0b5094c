// Requests as plain values, which a test can generate before it has a Card.
import random
import ../cardhost { Card, Request }
import ./helpers { blocks }

// With so few blocks, requests often overlap and are often adjacent.
pub type Start = Int where 0 <= it < 8
pub type Count = Int where 0 <= it <= 6
pub const blocks_used = 14

pub data Plan { is_write: Bool, start: Start, count: Count }

pub fn random_plans(edit rng: random.Rng, count: Size, write_chance: F64) -> List<Plan> {
  List.filled_by(count, _ => Plan {
    is_write: rng.chance(write_chance),
    start: rng.below(8),
    count: rng.below(7),
  })
}

// Each write has its own data, which also differs from one seed to the next.
pub fn requests_for(card: Card, plans: [Plan], seed: Int) -> List<Request> {
  List.filled_by(plans.size, at => {
    plan = plans[at]
    if plan.is_write {
      card.write_request(plan.start, blocks(plan.count, seed * 100 + at))
    } else {
      card.read_request(plan.start, plan.count)
    }
  })
}
