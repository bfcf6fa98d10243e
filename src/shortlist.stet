// Keeps the designs that are worth their cost, from the cheapest to the most dependable.
import ./units { Euros }

// Days fully supplied, in the design's worst season and in all seasons together.
pub data Score { worst: Size, total: Size }

pub const no_days = Score { worst: 0, total: 0 }

// The worst season decides, since that's when the hut would miss its generator.
pub fn Score.exceeds(self, other: Score) -> Bool {
  @worst > other.worst or (@worst == other.worst and @total > other.total)
}

pub data Rank { cost: Euros, score: Score }

// Whether this costs no more than the other, and is no less dependable.
pub fn Rank.covers(self, other: Rank) -> Bool {
  claim result
    == (@cost <= other.cost
      and (@score.worst, @score.total) >= (other.score.worst, other.score.total))

  @cost <= other.cost and not other.score.exceeds(@score)
}

pub data Entry<T> { rank: Rank, design: T }

pub type Shortlist<T> { pub readonly entries: List<Entry<T>> }
  // Paying more always buys more.
  claim every j in 0..@entries.size {
    every i in 0..j {
      @entries[i].rank.cost < @entries[j].rank.cost
        and @entries[j].rank.score.exceeds(@entries[i].rank.score)
    }
  }

pub fn Shortlist.new() -> Shortlist<T> { Shortlist { entries: [] } }

pub fn Shortlist.covers(self, rank: Rank) -> Bool { @entries.any(entry => entry.rank.covers(rank)) }

// The score that a design of this cost has to exceed to be worth listing.
pub fn Shortlist.best_for(self, cost: Euros) -> Score {
  claim result == no_days or @covers(Rank { cost, score: result })

  @entries.last_where(entry => entry.rank.cost <= cost)?.rank.score else no_days
}

// Of two designs with the same rank, the one that's offered first stays.
pub fn Shortlist.offer(edit self, rank: Rank, take design: T) {
  // A design is only refused or dropped for one that's at least as good.
  claim @covers(rank)
  claim every entry in old @entries { @covers(entry.rank) }

  // No design is made up, or given another's rank.
  claim every entry in @entries {
    (entry.rank == rank and identical(entry.design, old design))
      or any earlier in old @entries { identical(entry, earlier) }
  }

  if @covers(rank) { return }
  @entries.retain(entry => not rank.covers(entry.rank))
  at = @entries.find_where(entry => entry.rank.cost > rank.cost) else @entries.size
  @entries.insert(at, Entry { rank, design })
}
