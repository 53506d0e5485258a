// Polls all of the cards at once, each under its own request limit: one round, and any recheck.
import semaphore
import ./card
import ./inventory { Card, has_rack_at }
import ./limiters { LimiterMap, Limiters }
import ./recheck { Recheck, recheck_incomplete }
import ./round { Connections, Polled, poll_round }

// This keeps a large survey within the usual limits on open files.
const max_connections = 128

pub data Results { polled: List<Polled>, recheck: Recheck? }

// Returns an answer for every rack, in the inventory's order. With a `recheck_wait`, it goes back
// once for the incomplete racks.
pub fn poll(cards: [Card], recheck_wait: Duration? = none) -> Results {
  claim if succeeds {
    result.polled.map(entry => entry.rack) == cards.flat_map(source => source.racks)
  }

  claim before card.ask(site, name) { has_rack_at(cards, site, name) }

  // Without a wait there's one round, and with one the answers are those that the recheck left.
  claim poll_round.calls.size <= if recheck_wait is none { 1 } else { 2 }
  claim if succeeds and recheck_wait is none {
    result.recheck is none and any poll_round(_) returned only { identical(result.polled, only) }
  }

  claim before recheck_incomplete(of_cards, first, wait) {
    identical(of_cards, cards)
      and wait == recheck_wait
      and any poll_round(_) returned polled { identical(first, polled) }
  }

  claim if succeeds and recheck_wait is not none {
    any recheck_incomplete(_, last_answers, _) returned recheck {
      identical(result.polled, last_answers) and result.recheck == recheck
    }
  }

  // Both rounds share the limiters, so a card that's busy, paused, closed or frozen stays that way.
  claim LimiterMap.new.calls.size <= 1

  with Limiters = LimiterMap.new(cards, Clock.monotonic()),
      Connections = semaphore.Semaphore.new(max_connections) {
    var polled = poll_round(cards)
    wait = recheck_wait else return Results { polled, recheck: none }
    recheck = recheck_incomplete(cards, edit polled, wait)
    Results { polled, recheck }
  }
}
