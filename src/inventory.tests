fn listed(card_url: Str, names: [Str]) -> ListedCard {
  racks = names.map(name => Rack { name, rating: 32 })
  ListedCard { url: card_url, request_limit: 5, window_seconds: 1s, racks }
}

test "cards keep their limits and racks" {
  listing = Listing { cards: [listed("http://pdu", ["A1", "A2"]), listed("https://pdu", ["B1"])] }
  cards = listing.checked_cards()
  expect cards.map(card => card.address) == ["pdu:80", "pdu:443"]
  expect cards[0].limit == limiter.Limit { requests: 5, window: 1s }
  expect cards[0].racks == [Rack { name: "A1", rating: 32 }, Rack { name: "A2", rating: 32 }]
}

test "an address has one spelling" {
  expect address_of(each("http://pdu", "HTTP://PDU.:80/", "http://pdu:080/api")) == "pdu:80"
  expect address_of(each("http://10.0.0.1", "http://[::ffff:10.0.0.1]")) == "10.0.0.1:80"
  expect address_of(each("http://[fd00::1]", "http://[FD00:0::0001]:80")) == "[fd00::1]:80"
}

test "a card can't be listed twice" {
  listing = Listing { cards: [listed("http://pdu", ["A1"]), listed("http://PDU:80/", ["A2"])] }
  expect listing.checked_cards() fails Mistake.repeated_card("pdu:80")
}

test "a rack can't be listed twice" {
  listing = Listing { cards: [listed("http://a", ["A1"]), listed("http://b", ["A1"])] }
  expect listing.checked_cards() fails Mistake.repeated_rack("A1")
}

test "a rack can't be listed twice on one card either" {
  listing = Listing { cards: [listed("http://a", ["A1", "A2", "A1"])] }
  expect listing.checked_cards() fails Mistake.repeated_rack("A1")
}

test "a card needs an http URL" {
  listing = Listing { cards: [listed("http://a", ["A1"]), listed("ftp://b", ["A2"])] }
  expect listing.checked_cards() fails Mistake.bad_url(1)
}

test "an inventory needs a rack" {
  expect Listing { cards: [listed("http://a", [])] }.checked_cards() fails Mistake.no_racks
}

test "a rack needs a usable name and a positive rating" {
  expect json.decode<Rack>(`{"name": "A 1", "neutral_rating_amps": 12.5}`).rating == 12.5
  expect json.try_decode<Rack>(
    each(
      `{"name": " ", "neutral_rating_amps": 32}`,
      `{"name": "..", "neutral_rating_amps": 32}`,
      `{"name": "A/1", "neutral_rating_amps": 32}`,
      `{"name": "A1", "neutral_rating_amps": 0}`,
      `{"name": "A1"}`,
      `{"name": ".", "neutral_rating_amps": 32}`,
      `{"name": "A1", "neutral_rating_amps": -5}`,
      `{"name": "A1", "neutral_rating_amps": 31.999}`,
      `{"name": "A1", "neutral_rating_amps": 1000000.01}`,
    )
  ) is none
}
