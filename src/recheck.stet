// Going back once for the racks that the first round left incomplete.
import ./card { Answer, has_every_phase }
import ./inventory { Card, has_rack_at }
import ./round { Polled, poll_round, sleep }

// How many racks were incomplete before a recheck, and how many of those no longer are.
pub data Recheck { incomplete: Size, completed: Size }

spec fn phase_count(answer: Answer) -> Int {
  :reading(reading) = answer else return 0
  [reading.l1, reading.l2, reading.l3].count(phase => phase is not none)
}

// A rack's answer is its first, or else a complete one from `second` in place of an incomplete one.
spec fn is_filled_in(final: [Polled], first: [Polled], second: [Polled]) -> Bool {
  final.size == first.size and every i, entry in final {
    entry.rack == first[i].rack
      and (identical(entry.answer, first[i].answer)
        or (not has_every_phase(first[i].answer)
          and has_every_phase(entry.answer)
          and any again in second {
            again.rack.name == entry.rack.name and identical(again.answer, entry.answer)
          }))
  }
}

pub fn recheck_incomplete(cards: [Card], edit polled: List<Polled>, wait: Duration) -> Recheck {
  claim polled.map(entry => entry.rack) == (old polled).map(entry => entry.rack)
  claim before card.ask(site, name) { has_rack_at(cards, site, name) }

  // Each card keeps its address, and so its limiter.
  claim before poll_round(again) {
    again.size == cards.size and every i, source in again {
      source.address == cards[i].address and source.site == cards[i].site
    }
  }

  // No complete reading changes, and no rack loses a phase.
  claim every i, first in old polled {
    phase_count(polled[i].answer) >= phase_count(first.answer)
      and if phase_count(first.answer) == 3 { identical(polled[i].answer, first.answer) }
  }

  claim identical(polled, old polled)
    or any poll_round(_) returned second { is_filled_in(polled, old polled, second) }

  // It goes back once, after the wait, and only if a rack is incomplete.
  claim poll_round.calls.size <= 1
  claim before poll_round(_) { sleep(wait) returned _ }
  claim if (old polled).all(entry => has_every_phase(entry.answer)) {
    sleep never called and poll_round never called
  } else {
    fails or poll_round returned _
  }

  claim if succeeds {
    result.incomplete == (old polled).count(entry => not has_every_phase(entry.answer))
      and result.incomplete - result.completed
        == polled.count(entry => not has_every_phase(entry.answer))
  }

  incomplete = polled.count(entry => not entry.answer.is_complete())
  if incomplete == 0 { return Recheck { incomplete, completed: 0 } }

  sleep(wait)
  fill_in(edit polled, poll_round(with_only_incomplete_racks(cards, polled)))
  still_incomplete = polled.count(entry => not entry.answer.is_complete())
  Recheck { incomplete, completed: incomplete - still_incomplete }
}

fn with_only_incomplete_racks(cards: [Card], polled: [Polled]) -> List<Card> {
  var names = Set<Text>()
  for entry in polled {
    if not entry.answer.is_complete() { names.add(entry.rack.name) }
  }

  cards.map(source => Card { ..source, racks: source.racks.filter(rack => names.has(rack.name)) })
}

// An answer is replaced whole or not at all, since phases from different moments don't add up to a
// current that the neutral ever carried.
fn fill_in(edit polled: List<Polled>, rechecked: [Polled]) {
  claim is_filled_in(polled, old polled, rechecked)

  by_name = Map.of(rechecked, entry => (entry.rack.name, entry.answer))
  for edit entry in polled {
    second = by_name.get(entry.rack.name) else continue
    if second.is_complete() and not entry.answer.is_complete() { entry.answer = second }
  }
}
