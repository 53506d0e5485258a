// Polls all of the cards at once, each under its own request limit.
import semaphore
import tasks
import ./card { Answer, Outage, has_every_phase }
import ./inventory { Card, Rack, has_rack_at }
import ./limiter { Cap, Limiter, Turn }

const max_attempts = 3

// This keeps a large survey within the usual limits on open files.
const max_connections = 128

pub data Polled { rack: Rack, answer: Answer }

// How many racks were incomplete before a recheck, and how many of those no longer are.
pub data Recheck { incomplete: Size, completed: Size }

pub data Results { polled: List<Polled>, recheck: Recheck? }

// A rack's answer, and the outage for which its card is then given up on, if there's one.
data Outcome { answer: Answer, outage: Outage? = none }

type LimiterMap { by_address: Map<Text, Limiter> }

fn LimiterMap.new(cards: [Card], now: MonotonicTime) -> LimiterMap {
  claim if inventory.has_each_address_once(cards) {
    every source in cards {
      result.by_address.get(source.address) is some(own) and own.limit == source.limit
    }
  }

  LimiterMap {
    by_address: Map.of(cards, source => (source.address, Limiter.new(source.limit, now))),
  }
}

fn LimiterMap.turn(self, address: Str, now: MonotonicTime) -> Turn {
  claim @by_address.get(address) is some(own) and result == own.turn(now)

  card_limiter = @by_address.get(address) else panic("every card has a limiter")
  card_limiter.turn(now)
}

fn LimiterMap.record(edit self, address: Str, now: MonotonicTime, cap: Cap, pause: Duration) {
  // The card's own limiter is told just what happened, and keeps it. No other limiter changes.
  claim before Limiter.record(own, at, told_cap, told_pause) {
    identical((old @by_address).get(address), own)
      and (at, told_cap, told_pause) == (now, cap, pause)
  }

  claim any Limiter.record(own, _, _, _) returned _ { identical(@by_address.get(address), own) }
  claim every other: Text {
    other == address or identical(@by_address.get(other), (old @by_address).get(other))
  }

  edit card_limiter = @by_address.get(address) else panic("every card has a limiter")
  card_limiter.record(now, cap, pause)
}

shared port Limiters = LimiterMap { turn, record }
shared port Connections = semaphore.Semaphore

// Returns an answer for every rack, in the inventory's order. With a `recheck_wait`, it goes back
// once for the incomplete racks.
pub fn poll(cards: [Card], recheck_wait: Duration? = none) -> Results {
  claim if succeeds {
    result.polled.map(entry => entry.rack) == cards.flat_map(source => source.racks)
  }

  claim before card.ask(site, name) { has_rack_at(cards, site, name) }

  // Without a wait there's one round, and with one the answers are those that the recheck left.
  claim poll_round.calls.size <= if recheck_wait is none { 1 } else { 2 }
  claim if succeeds and recheck_wait is none {
    result.recheck is none and any poll_round(_) returned round { identical(result.polled, round) }
  }

  claim before recheck_incomplete(of_cards, first, wait) {
    identical(of_cards, cards)
      and wait == recheck_wait
      and any poll_round(_) returned round { identical(first, round) }
  }

  claim if succeeds and recheck_wait is not none {
    any recheck_incomplete(_, last_answers, _) returned recheck {
      identical(result.polled, last_answers) and result.recheck == recheck
    }
  }

  // Both rounds share the limiters, so a card that's busy, paused, closed or frozen stays that way.
  claim LimiterMap.new.calls.size <= 1

  with Limiters = LimiterMap.new(cards, Clock.monotonic()),
      Connections = semaphore.Semaphore.new(max_connections) {
    var polled = poll_round(cards)
    wait = recheck_wait else return Results { polled, recheck: none }
    recheck = recheck_incomplete(cards, edit polled, wait)
    Results { polled, recheck }
  }
}

spec fn phase_count(answer: Answer) -> Int {
  :reading(reading) = answer else return 0
  [reading.l1, reading.l2, reading.l3].count(phase => phase is not none)
}

// A rack's answer is its first, or else a complete one from `second` in place of an incomplete one.
spec fn is_filled_in(final: [Polled], first: [Polled], second: [Polled]) -> Bool {
  final.size == first.size and every i, entry in final {
    entry.rack == first[i].rack
      and (identical(entry.answer, first[i].answer)
        or (not has_every_phase(first[i].answer)
          and has_every_phase(entry.answer)
          and any again in second {
            again.rack.name == entry.rack.name and identical(again.answer, entry.answer)
          }))
  }
}

fn recheck_incomplete(cards: [Card], edit polled: List<Polled>, wait: Duration) -> Recheck {
  claim polled.map(entry => entry.rack) == (old polled).map(entry => entry.rack)
  claim before card.ask(site, name) { has_rack_at(cards, site, name) }

  // No complete reading changes, and no rack loses a phase.
  claim every i, first in old polled {
    phase_count(polled[i].answer) >= phase_count(first.answer)
      and if phase_count(first.answer) == 3 { identical(polled[i].answer, first.answer) }
  }

  claim identical(polled, old polled)
    or any poll_round(_) returned second { is_filled_in(polled, old polled, second) }

  // It goes back once, after the wait, and only if a rack is incomplete.
  claim poll_round.calls.size <= 1
  claim before poll_round(_) { sleep(wait) returned _ }
  claim if (old polled).all(entry => has_every_phase(entry.answer)) {
    sleep never called and poll_round never called
  } else {
    fails or poll_round returned _
  }

  claim if succeeds {
    result.incomplete == (old polled).count(entry => not has_every_phase(entry.answer))
      and result.incomplete - result.completed
        == polled.count(entry => not has_every_phase(entry.answer))
  }

  incomplete = polled.count(entry => not entry.answer.is_complete())
  if incomplete == 0 { return Recheck { incomplete, completed: 0 } }

  sleep(wait)
  fill_in(edit polled, poll_round(with_only_incomplete_racks(cards, polled)))
  still_incomplete = polled.count(entry => not entry.answer.is_complete())
  Recheck { incomplete, completed: incomplete - still_incomplete }
}

fn with_only_incomplete_racks(cards: [Card], polled: [Polled]) -> List<Card> {
  var names = Set<Text>()
  for entry in polled {
    if not entry.answer.is_complete() { names.add(entry.rack.name) }
  }

  cards.map(source => Card { ..source, racks: source.racks.filter(rack => names.has(rack.name)) })
}

// An answer is replaced whole or not at all, since phases from different moments don't add up to a
// current that the neutral ever carried.
fn fill_in(edit polled: List<Polled>, rechecked: [Polled]) {
  claim is_filled_in(polled, old polled, rechecked)

  by_name = Map.of(rechecked, entry => (entry.rack.name, entry.answer))
  for edit entry in polled {
    second = by_name.get(entry.rack.name) else continue
    if second.is_complete() and not entry.answer.is_complete() { entry.answer = second }
  }
}

fn poll_round(cards: [Card]) -> List<Polled> {
  claim if succeeds {
    result.map(entry => entry.rack) == cards.flat_map(source => source.racks)
  }

  claim before card.ask(site, name) { has_rack_at(cards, site, name) }

  // The racks come from the inventory and not from the tasks, so that no task can lose one.
  racks = cards.flat_map(source => source.racks)
  answers = tasks.map(cards, each_card => poll_card(each_card)).flat_map(of_card => of_card)
  List.filled_by(racks.size, i => Polled { rack: racks[i], answer: answers[i] })
}

// A card's racks are read one at a time, since each response may lower the limit for the next.
fn poll_card(source: Card) -> List<Answer> {
  claim if succeeds { result.size == source.racks.size }
  claim before card.ask(site, name) {
    site == source.site and any rack in source.racks { rack.name == name }
  }

  // The racks are read in order, until the card is given up on, and no longer.
  claim before read_rack(asked, rack) {
    asked.address == source.address
      and source.racks.get(read_rack.calls.size) == rack
      and every read_rack(_, _) returned earlier { earlier.outage is none }
  }

  claim if succeeds and read_rack.calls.size < source.racks.size {
    any read_rack(_, _) returned outcome { outcome.outage is not none }
  }

  // Giving up loses no answer, and a rack that wasn't asked has no reading.
  claim if succeeds {
    every i, answer in result {
      if i < read_rack.calls.size {
        identical(read_rack.calls[i].result?.answer, answer)
      } else {
        answer is :failed(_)
      }
    }
  }

  var answers = List<Answer>(), outage: Outage? = none
  for at, rack in source.racks {
    invariant answers.size == at and read_rack.calls.size <= at
    invariant if outage is none {
      read_rack.calls.size == at
        and every read_rack(_, _) returned outcome { outcome.outage is none }
    } else {
      any read_rack(_, _) returned outcome { outcome.outage is not none }
    }

    if outage is some(cause) {
      answers.push(:failed("not asked, because {cause.reason}"))
      continue
    }

    outcome = read_rack(source, rack)
    answers.push(outcome.answer)
    outage = outcome.outage
  }

  answers
}

fn read_rack(source: Card, rack: Rack) -> Outcome {
  claim card.ask.calls.size <= 3

  // A reading is one that this rack's own card gave, when it was asked for this rack.
  claim before card.ask(site, name) { site == source.site and name == rack.name }
  claim if succeeds and result.answer is :reading(_) {
    any card.ask(_, _) returned reply { identical(reply.answer, result.answer) }
  }

  // A card is given up on exactly when it stops answering, or three attempts all fail to connect.
  claim if succeeds {
    (result.outage is :silent) == any card.ask(_, _) returned reply { reply.outage is :silent }
  }

  claim if succeeds {
    (result.outage is :unreachable)
      == (card.ask.calls.size == 3
        and every card.ask(_, _) returned reply { reply.outage is :unreachable })
  }

  var attempts = 0, failed_connections = 0
  loop {
    invariant card.ask.calls.size == attempts < 3 and failed_connections <= attempts
    invariant (failed_connections == attempts)
      == every card.ask(_, _) returned reply { reply.outage is :unreachable }

    reply = ask_in_turn(source, rack)
      else return Outcome { answer: :failed("the card is accepting no requests") }

    attempts += 1
    if reply.outage is :unreachable { failed_connections += 1 }
    if not reply.is_worth_retrying or attempts == max_attempts {
      gives_up = reply.outage is :silent or failed_connections == max_attempts
      return Outcome { answer: reply.answer, outage: if gives_up { reply.outage } else { none } }
    }
  }
}

// Returns none if the card has closed.
fn ask_in_turn(source: Card, rack: Rack) -> card.Reply? {
  claim before card.ask(_, _) { last Limiters.turn(source.address, _) returned :now }
  claim card.ask.calls.size <= 1
  claim after card.ask(_, _) returned reply {
    Limiters.record(source.address, _, reply.cap, reply.pause) called
  }

  // A turn is asked for at a time that has really come.
  claim before Limiters.turn(_, at) {
    any Clock.monotonic() returned now { now == at }
  }

  // The time that's counted was read after the request ended.
  claim before Limiters.record(_, at, _, _) {
    after card.ask(_, _) returned _ {
      any Clock.monotonic() returned now { now == at }
    }
  }

  // A card that has closed doesn't fail the survey.
  claim if Limiters.turn returned :closed { succeeds and result is none }
  claim if succeeds and result is none { Limiters.turn returned :closed }

  loop {
    match Limiters.turn(source.address, Clock.monotonic()) {
      :now => break
      :after(delay) => sleep(delay)
      :closed => return none
    }
  }

  // No other task asks this card, so the turn is still good after a wait for a connection.
  reply = semaphore.with_permit(Connections, () => card.ask(source.site, rack.name))
  Limiters.record(source.address, Clock.monotonic(), reply.cap, reply.pause)
  reply
}

// Fails if the wait is cut short.
fn sleep(time: Duration) {
  if tasks.sleep(time) is not :woke { fail NoAnswer {} }
}
