// The racks to survey, and the cards that report on them.
import addr
import json { Json }
import settings
import system
import url
import web
import ./harmonics { Thd }
import ./limiter
import ./phasor

// A rack's name is also one segment of a path on its card. `object_path` refuses just the names
// that the HTTP client won't send, where `path_safe` would also rule out some that it does.
pub type RackName = Text
  where not it.is_blank() and not it.contains("/") and web.object_path("/", it) is not none,
    "can't be blank, have a slash, or look like another path to a card, as .., %2e and %00 do"

pub type Rating = phasor.Amps where 0 < it <= 1_000_000

pub data Rack { name: RackName, rating: Rating, assumed_thd: Thd? = none }

pub Rack is Json {
  rating as "neutral_rating_amps"
  assumed_thd as "assumed_thd_percent"
}

// No two cards have the same `address`, and no two racks have the same name.
pub data Card { address: Text, site: web.Site, limit: limiter.Limit, racks: List<Rack> }

// The inventory as it's written.
pub data Listing { cards: List<ListedCard> }
pub Listing is Json

pub data ListedCard {
  url: Text,  // As a Setting, each would be added to the runtime's hosts, by copying them all.
  request_limit: limiter.RequestCount,
  window_seconds: limiter.WindowLength,
  racks: List<Rack>,
}

pub type Mistake = bad_url(position: Int) | repeated_card(Text) | repeated_rack(Text) | no_racks

pub Mistake is Shown {
  fn text(self) -> LogLine {
    match self {
      :bad_url(position) => "cards[{position}].url isn't a plain http or https URL"
      :repeated_card(address) => "the card at {address} is listed twice"
      :repeated_rack(name) => "rack {name} is listed twice"
      :no_racks => "the inventory has no racks"
    }
  }
}

// Returns a URL's host and port in one spelling, so that a card can't get two limiters.
fn address_of(card_url: Str) -> Text? {
  parts = try url.parse(card_url)
  name = try parts.normalized_host()
  host = match addr.parse(name.trim_prefix("[").trim_suffix("]"))?.unmapped() {
    some(ip) => if ip is :v4(_) { "{ip}" } else { "[{ip}]" }
    none => name
  }

  usual_port: u16 = if parts.normalized_scheme() == "https" { 443 } else { 80 }
  "{host}:{parts.port else usual_port}"
}

pub spec fn ListedCard.is_at(self, site: web.Site) -> Bool {
  settings.parse_url(system.any_setting(@url)) is some(base)
    and web.site(base) returns made
    and made == site
}

spec fn Card.is_as_listed(self, listed: ListedCard) -> Bool {
  listed.is_at(@site)
    and @racks == listed.racks
    and @limit.requests == listed.request_limit
    and @limit.window == listed.window_seconds
}

fn ListedCard.card(self) -> Card? {
  claim if result is some(card) { card.is_as_listed(self) }

  // The inventory is the operator's own file, so it may name any host.
  base = try settings.parse_url(system.any_setting(@url))
  site = web.site(base) catch _ { return none }
  limit = limiter.Limit { requests: @request_limit, window: @window_seconds }
  Card { address: try address_of(try site.address_of("/")), site, limit, racks: @racks }
}

// Whether one of the cards is at this site, and has a rack of this name.
pub spec fn has_rack_at(cards: [Card], site: web.Site, name: Str) -> Bool {
  any card in cards {
    card.site == site and any rack in card.racks { rack.name == name }
  }
}

pub spec fn has_each_address_once(cards: [Card]) -> Bool {
  every j in 0..cards.size {
    every i in 0..j { cards[i].address != cards[j].address }
  }
}

pub fn Listing.checked_cards(self) -> List<Card> {
  // No card or rack is left out, and none has its limit or its rating changed.
  claim if succeeds {
    result.size == @cards.size and every i, card in result { card.is_as_listed(@cards[i]) }
  }

  // No address gets two limiters.
  claim if succeeds { has_each_address_once(result) }

  var cards = List<Card>(), addresses = Set<Text>(), names = Set<Text>()
  for position, listed in @cards {
    card = listed.card() else fail Mistake.bad_url(position)
    if not addresses.add(card.address) { fail Mistake.repeated_card(card.address) }
    for rack in card.racks {
      if not names.add(rack.name) { fail Mistake.repeated_rack(rack.name) }
    }

    cards.push(card)
  }

  // An empty survey would pass, and look like a room with nothing wrong.
  if names.is_empty() { fail Mistake.no_racks }
  cards
}
