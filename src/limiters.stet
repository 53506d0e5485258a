// Each card's own limiter, found by the card's address.
import ./inventory { Card }
import ./limiter { Cap, Limiter, Turn }

pub type LimiterMap { by_address: Map<Text, Limiter> }

pub fn LimiterMap.new(cards: [Card], now: MonotonicTime) -> LimiterMap {
  claim if inventory.has_each_address_once(cards) {
    every source in cards {
      result.by_address.get(source.address) is some(own) and own.limit == source.limit
    }
  }

  LimiterMap {
    by_address: Map.of(cards, source => (source.address, Limiter.new(source.limit, now))),
  }
}

fn LimiterMap.turn(self, address: Str, now: MonotonicTime) -> Turn {
  claim @by_address.get(address) is some(own) and result == own.turn(now)

  card_limiter = @by_address.get(address) else panic("every card has a limiter")
  card_limiter.turn(now)
}

fn LimiterMap.record(edit self, address: Str, now: MonotonicTime, cap: Cap, pause: Duration) {
  // The card's own limiter is told just what happened, and keeps it. No other limiter changes.
  claim before Limiter.record(own, at, told_cap, told_pause) {
    identical((old @by_address).get(address), own)
      and (at, told_cap, told_pause) == (now, cap, pause)
  }

  claim any Limiter.record(own, _, _, _) returned _ { identical(@by_address.get(address), own) }
  claim every other: Text {
    other == address or identical(@by_address.get(other), (old @by_address).get(other))
  }

  edit card_limiter = @by_address.get(address) else panic("every card has a limiter")
  card_limiter.record(now, cap, pause)
}

pub shared port Limiters = LimiterMap { turn, record }
