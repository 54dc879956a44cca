// The order in which both Suggest breaks and the star prefer one day to another.
import ./cost { Cost }

// Lower is better, and the fields count in this order. So good spacing is worth some waiting, but
// only while the line meets its target.
pub data Rank { overload: Int = 0, lateness: Int = 0, awkwardness: Int = 0, waiting: Int = 0 }
Rank is Ordered

pub fn Rank.new(cost: Cost, awkwardness: Int) -> Rank { Rank {}.plus(cost, awkwardness) }

pub fn Rank.plus(self, cost: Cost, awkwardness: Int) -> Rank {
  Rank {
    overload: @overload + cost.overload,
    lateness: @lateness + cost.lateness,
    awkwardness: @awkwardness + awkwardness,
    waiting: @waiting + cost.waiting,
  }
}
