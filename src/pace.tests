// Each response goes through card.ask, so these also check that its headers are passed on.
import ./one_request { ask_card, one_phase }

fn cap_after(status: u16, limit: Str) -> Cap {
  ask_card(web.reply(status, one_phase, [("X-RateLimit-Limit", limit)])).cap
}

fn pause_after(retry_after: Str) -> Duration {
  ask_card(web.reply(503, "", [("Retry-After", retry_after)])).pause
}

// ## Limits

test "a limit counts even if it comes with a body that isn't JSON" {
  reply = ask_card(web.reply(200, each("", "<h1>Busy</h1>"), [("X-RateLimit-Limit", "2")]))
  expect reply.answer == :failed("the card's answer isn't JSON") and reply.cap == :announced(2)
}

test "a busy card announces its limit" {
  expect cap_after(each(200, 503), "2") == :announced(2)
  expect cap_after(each(200, 429), "0") == :announced(0)
  expect cap_after(429, "4") == :announced(1)
  expect cap_after(200, each("", "few", "-1", "2.5")) == :unknown
}

test "a limit that isn't UTF-8 is unreadable, and not absent" {
  head = concat(["X-RateLimit-Limit: 1", [u8(0xa0)], "\r\n"])
  response = web.Response { status: 200, headers: web.Headers { head } }
  expect ask_card(:response(response)).cap == :unknown
}

// ## Pauses

test "a card may ask for a pause of up to five minutes" {
  expect ask_card(web.reply(503, "", [("Retry-After", "300")])).pause == 5m
  expect ask_card(web.reply(503, "", [("Retry-After", "300")])).cap == :unknown
  expect ask_card(web.reply(503, "", [("Retry-After", "301")])).cap == :closed
}

test "a pause in fractions of a second is rounded up" { expect pause_after("2.5") == 3s }

test "a pause may be given as a date" {
  reply = ask_card(web.reply(429, "", [("Retry-After", time.format_http(Clock.now() + 60s))]))
  expect 59s <= reply.pause <= 60s
}

test "a pause's date is read by the card's own clock" {
  card_time = Clock.now() + each(-10m, 10m)
  headers: List<(Str, Str)> = [
    ("Date", time.format_http(card_time)),
    ("Retry-After", time.format_http(card_time + 5s)),
  ]

  reply = ask_card(web.reply(503, "", headers))
  expect reply.pause == 5s and reply.cap == :unknown
}

// ## Repeated and joined headers

type SmallNumber = Int where -1 <= it <= 400
type HeaderValue = number(SmallNumber) | word | blank

fn HeaderValue.written(self) -> Text {
  match self {
    :number(number) => "{number}"
    :word => "x"
    :blank => ""
  }
}

test "of two limits the lower counts, and of two pauses the longer" {
  headers: List<(Str, Str)> = [
    ("X-RateLimit-Limit", "5"),
    ("Retry-After", "1"),
    ("X-RateLimit-Limit", "2"),
    ("Retry-After", "4"),
  ]

  reply = ask_card(web.reply(200, one_phase, each(headers, headers.reversed())))
  expect reply.cap == :announced(2) and reply.pause == 4s
}

test "each part of a joined limit counts" {
  expect cap_after(200, each("0, 0", "5, 0", "0,5", "x, 0", "0,")) == :announced(0)
  expect cap_after(200, each("5, 3", "3 ,\t5")) == :announced(3)
  expect cap_after(200, each("5, x", "5,")) == :announced(1)
  expect cap_after(200, each("x, y", ",")) == :unknown
}

test "each whole number in a joined pause counts" {
  expect pause_after(each("1, 3", "3,1", "x, 3", "3,", "3, 4.5", "3, -9")) == 3s
  expect pause_after("{time.format_http(Clock.now() + 60s)}, 3") == 3s
  expect ask_card(web.reply(503, "", [("Retry-After", "1, 301")])).cap == :closed
}

test "repeated headers mean the same once a proxy has joined them" (
  first: HeaderValue,
  others: List<HeaderValue>,
) {
  name = each("X-RateLimit-Limit", "Retry-After")
  status: u16 = each(200, 429, 503)
  values = ([first] + others).map(value => value.written())
  joined = values.join(each(", ", ","))
  expect ask_card(web.reply(status, one_phase, [(name, joined)]))
    == ask_card(web.reply(status, one_phase, values.map(value => (name, value[..]))))
}
