// One round of polling, in which the cards are asked side by side, and each for its racks in order.
import semaphore
import tasks
import ./card { Answer }
import ./inventory { Card, Rack, has_rack_at }
import ./limiters { Limiters }

const max_attempts = 3

pub data Polled { rack: Rack, answer: Answer }

// Why a card is given up on for the rest of a round, and what its unread racks then say. A recheck
// tries an unreachable card afresh. In the other two cases the card's limiter has closed for good.
table GiveUp  | reason: Str {
  silent      | "not asked, because the card stopped answering"
  unreachable | "not asked, because the card couldn't be reached"
  closed      | "the card is accepting no requests"
}

// A rack's answer, and why its card is then given up on, if it is.
data RackResult { answer: Answer, give_up: GiveUp? = none }

pub shared port Connections = semaphore.Semaphore

pub fn poll_round(cards: [Card]) -> List<Polled> {
  claim if succeeds {
    result.map(entry => entry.rack) == cards.flat_map(source => source.racks)
  }

  claim before card.ask(site, name) { has_rack_at(cards, site, name) }

  // The racks come from the inventory and not from the tasks, so that no task can lose one.
  racks = cards.flat_map(source => source.racks)
  answers = tasks.map(cards, each_card => poll_card(each_card)).flat_map(of_card => of_card)
  List.filled_by(racks.size, i => Polled { rack: racks[i], answer: answers[i] })
}

// A card's racks are read one at a time, since each response may lower the limit for the next.
fn poll_card(source: Card) -> List<Answer> {
  claim if succeeds { result.size == source.racks.size }
  claim before card.ask(site, name) {
    site == source.site and any rack in source.racks { rack.name == name }
  }

  // The racks are read in order, until the card is given up on, and no longer.
  claim before read_rack(asked, rack) {
    asked.address == source.address
      and source.racks.get(read_rack.calls.size) == rack
      and every read_rack(_, _) returned earlier { earlier.give_up is none }
  }

  claim if succeeds and read_rack.calls.size < source.racks.size {
    any read_rack(_, _) returned rack_result { rack_result.give_up is not none }
  }

  // Giving up loses no answer, and a rack that wasn't asked has no reading.
  claim if succeeds {
    every i, answer in result {
      if i < read_rack.calls.size {
        identical(read_rack.calls[i].result?.answer, answer)
      } else {
        answer is :failed(_)
      }
    }
  }

  var answers = List<Answer>(), give_up: GiveUp? = none
  for at, rack in source.racks {
    invariant answers.size == at and read_rack.calls.size <= at
    invariant if give_up is none {
      read_rack.calls.size == at
        and every read_rack(_, _) returned rack_result { rack_result.give_up is none }
    } else {
      any read_rack(_, _) returned rack_result { rack_result.give_up is not none }
    }

    if give_up is some(cause) {
      answers.push(:failed(cause.reason))
      continue
    }

    rack_result = read_rack(source, rack)
    answers.push(rack_result.answer)
    give_up = rack_result.give_up
  }

  answers
}

fn read_rack(source: Card, rack: Rack) -> RackResult {
  claim card.ask.calls.size <= 3
  claim before ask_in_turn(asked, _) { asked.address == source.address }

  // A reading is one that this rack's own card gave, when it was asked for this rack.
  claim before card.ask(site, name) { site == source.site and name == rack.name }
  claim if succeeds and result.answer is :reading(_) {
    any card.ask(_, _) returned reply { identical(reply.answer, result.answer) }
  }

  // A card is given up on exactly when it stops answering, three attempts all fail to connect, or
  // its limiter has closed. A closed card doesn't fail the survey.
  claim if succeeds {
    (result.give_up is :silent) == any card.ask(_, _) returned reply { reply.outage is :silent }
  }

  claim if succeeds {
    (result.give_up is :unreachable)
      == (card.ask.calls.size == 3
        and every card.ask(_, _) returned reply { reply.outage is :unreachable })
  }

  claim if Limiters.turn returned :closed { succeeds and result.give_up is :closed }
  claim if succeeds and result.give_up is :closed { Limiters.turn returned :closed }

  var attempts = 0, failed_connections = 0
  loop {
    invariant card.ask.calls.size == attempts < 3 and failed_connections <= attempts
    invariant (failed_connections == attempts)
      == every card.ask(_, _) returned reply { reply.outage is :unreachable }

    reply = ask_in_turn(source, rack) catch GiveUp(cause) {
      return RackResult { answer: :failed(cause.reason), give_up: cause }
    }

    attempts += 1
    if reply.outage is :unreachable { failed_connections += 1 }

    answer = reply.answer
    if reply.outage is :silent { return RackResult { answer, give_up: :silent } }
    if failed_connections == max_attempts { return RackResult { answer, give_up: :unreachable } }
    if not reply.is_worth_retrying or attempts == max_attempts { return RackResult { answer } }
  }
}

fn ask_in_turn(source: Card, rack: Rack) -> card.Reply {
  claim before card.ask(_, _) { last Limiters.turn(source.address, _) returned :now }
  claim card.ask.calls.size <= 1
  claim after card.ask(_, _) returned reply {
    Limiters.record(source.address, _, reply.cap, reply.pause) called
  }

  // A turn is asked for at a time that has really come.
  claim before Limiters.turn(_, at) {
    any Clock.monotonic() returned now { now == at }
  }

  // The time that's counted was read after the request ended.
  claim before Limiters.record(_, at, _, _) {
    after card.ask(_, _) returned _ {
      any Clock.monotonic() returned now { now == at }
    }
  }

  // It gives up just when the card has closed.
  claim if Limiters.turn returned :closed { fails GiveUp.closed }
  claim if fails GiveUp(_) { Limiters.turn returned :closed }

  loop {
    match Limiters.turn(source.address, Clock.monotonic()) {
      :now => break
      :after(delay) => sleep(delay)
      :closed => fail GiveUp.closed
    }
  }

  // No other task asks this card, so the turn is still good after a wait for a connection.
  reply = semaphore.with_permit(Connections, () => card.ask(source.site, rack.name))
  Limiters.record(source.address, Clock.monotonic(), reply.cap, reply.pause)
  reply
}

// Fails if the wait is cut short.
pub fn sleep(time: Duration) {
  if tasks.sleep(time) is not :woke { fail NoAnswer {} }
}
