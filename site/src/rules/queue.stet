// Who waits for whom. Each house has a rank, and only ever waits for houses of a lower one, so no
// houses wait for each other in a circle.
import ./house { House }

// A house can't leave while another stands in its way, and can't arrive while another has yet to
// pass its lot.
pub type Wait = to_leave | to_arrive

pub fn Wait.holds(self, later: House, earlier: House) -> Bool {
  match self {
    :to_leave => earlier.is_leaving() and later.is_blocked_by(earlier.rest(), earlier.width)
    :to_arrive => later.lot() is some(lot)
      and lot != later.rest()
      and (earlier.is_blocked_by(lot, later.width) or earlier.is_shut_out_by(lot, later.width))
  }
}

pub spec fn is_ranked(wait: Wait, houses: [House], ranks: [Int]) -> Bool {
  ranks.size == houses.size and every i, later in houses {
    every j, earlier in houses {
      if i != j and wait.holds(later, earlier) { ranks[j] < ranks[i] }
    }
  }
}

// The same, if house `id` were as proposed.
pub spec fn would_be_ranked(
  wait: Wait,
  houses: [House],
  ranks: [Int],
  id: Int,
  proposed: House,
) -> Bool {
  ranks.size == houses.size and 0 <= id < ranks.size and every i, one in houses {
    i == id
      or ((if wait.holds(proposed, one) { ranks[i] < ranks[id] })
        and (if wait.holds(one, proposed) { ranks[id] < ranks[i] })
        and every j, earlier in houses {
          if j != i and j != id and wait.holds(one, earlier) { ranks[j] < ranks[i] }
        })
  }
}

// Puts house `id` behind all that it would wait for, and pushes back those that would wait for it.
// Returns none if that closes a circle.
pub fn rerank(wait: Wait, houses: [House], ranks: [Int], id: Int, proposed: House) -> List<Int>? {
  proved require 0 <= id < houses.size and is_ranked(wait, houses, ranks)
  claim if result is some(found) { would_be_ranked(wait, houses, found, id, proposed) }
  claim if result is none {
    every tried: List<Int> { not would_be_ranked(wait, houses, tried, id, proposed) }
  }

  var found: List<Int> = ranks, pushed: List<Int> = [id]
  rank = rank_behind(wait, houses, ranks, id, proposed)
  found[id] = rank
  while not pushed.is_empty() {
    leader = pushed.remove(0)
    if leader != id and wait.holds(proposed, houses[leader]) { return none }
    earlier = if leader == id { proposed } else { houses[leader] }
    for j, other in houses {
      // A house is pushed only if it waits for house `id`, perhaps through others.
      invariant every k in pushed {
        0 <= k < houses.size and follows(wait, houses, k, id, proposed)
      }

      // Only a house that has been pushed can be out of order with those behind it.
      invariant every k in 0..houses.size {
        k == leader or pushed.has(k) or leads(wait, houses, found, k, id, proposed)
      }

      invariant every k in 0..j {
        if k != id and k != leader and wait.holds(houses[k], earlier) { found[leader] < found[k] }
      }

      if j != id and j != leader and found[j] <= found[leader] and wait.holds(other, earlier) {
        found[j] = found[leader] + 1
        if not pushed.has(j) { pushed.push(j) }
      }
    }
  }

  found
}

fn rank_behind(wait: Wait, houses: [House], ranks: [Int], id: Int, proposed: House) -> Int {
  claim every j, other in houses {
    if j != id and wait.holds(proposed, other) { ranks[j] < result }
  }

  var rank = ranks[id]
  for j, other in houses {
    if j != id and ranks[j] >= rank and wait.holds(proposed, other) { rank = ranks[j] + 1 }
  }

  rank
}

// House `k` is ahead of all that would wait for it.
spec fn leads(wait: Wait, houses: [House], ranks: [Int], k: Int, id: Int, proposed: House) -> Bool {
  earlier = if k == id { proposed } else { houses[k] }
  every j, other in houses {
    if j != k and wait.holds(if j == id { proposed } else { other }, earlier) {
      ranks[k] < ranks[j]
    }
  }
}

// No ranking could put house `k` ahead of house `id`.
spec fn follows(wait: Wait, houses: [House], k: Int, id: Int, proposed: House) -> Bool {
  every tried: List<Int> {
    if would_be_ranked(wait, houses, tried, id, proposed) { tried[id] <= tried[k] }
  }
}
