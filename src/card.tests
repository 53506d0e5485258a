import net
import tls
import ./inventory { RackName }
import ./one_request { ask_card, one_phase }

// ## Failures

test "a passing failure is worth retrying, and leaves the limit unknown" {
  reply = ask_card(each(web.reply(429), web.reply(503, one_phase), :lost(:no_response)))
  expect reply.answer is :failed(_) and reply.is_worth_retrying and reply.cap == :unknown
}

test "a refusal, a timeout, an unknown host and a bad certificate are failures to connect" {
  cause = each(
    web.NotSent.refused(each(net.NotConnected.all)),
    :timed_out,
    :untrusted(each(tls.CertificateError.all)),
  )
  reply = ask_card(:not_sent(cause))
  expect reply.outage == :unreachable and reply.is_worth_retrying and reply.cap == :unknown
}

test "a connection that drops at once, or a fault on the survey's side, is no outage of the card" {
  reply = ask_card(each(:lost(:no_response), :not_sent(:peer_closed), :not_sent(:too_many)))
  expect reply.outage is none and reply.is_worth_retrying
}

// The causes that are left out need a proxy, a token, a pinned certificate, a rate or a grant.
fn each_cause_of_not_sending() -> web.NotSent {
  each(
    :denied,
    :refused(each(net.NotConnected.all)),
    :timed_out,
    :untrusted(each(tls.CertificateError.all)),
    :tls_mismatch,
    :tls_unavailable,
    :peer_closed,
    :too_many,
    :needs_client_certificate,
  )
}

test "no reason names one of the HTTP library's settings" (cut: web.Truncation) {
  sent: web.SendResult = each(
    :not_sent(each_cause_of_not_sending()),
    :truncated(307, cut),
    :too_large(307, each(web.TooLarge.all)),
    :lost(each(:no_response, :bad_headers)),
    :timed_out,
  )
  :failed(reason) = ask_card(sent).answer else panic("there's no reading")
  for mark in ["_", "Network.", "Request.", "by default"] { expect not reason.contains(mark) }
}

test "a body that was cut off is worth retrying" {
  reply = ask_card(web.reply(200, one_phase[..20]))
  expect reply.answer == :failed("the card's answer isn't JSON") and reply.is_worth_retrying
}

test "a rack that the card doesn't know isn't retried" {
  reply = ask_card(web.reply(404))
  expect reply.answer == :failed("the card answered with status 404")
    and not reply.is_worth_retrying
}

test "of the failing statuses, only a 408, a 429 and a quick 5xx other than 504 are retried" {
  status = u16(each(201..600))
  reply = ask_card(web.reply(status, one_phase))
  expect reply.answer == :failed("the card answered with status {status}")
  expect reply.cap == if status == 504 { :closed } else { :unknown }
  expect reply.is_worth_retrying
    == (status == 408 or status == 429 or (status >= 500 and status != 504))
}

test "a 5xx means a frozen card from 3 s into the attempt, counting the time to connect" {
  (first_byte, outage): (Duration, Outage?) = each((999_999us, none), (1s, :silent))
  timing = web.Timing { connect: 1s, handshake: 1s, first_byte }
  reply = ask_card(:response(web.Response { status: each(500, 503, 599), timing }))
  expect reply.outage == outage and reply.is_worth_retrying == (outage is none)
}

test "a drop or a 5xx with unseen headers means a frozen card from 3 s on, and a 504 at once" {
  sent: web.SendResult = each(
    :lost(each(:no_response, :bad_headers)),
    :not_sent(:peer_closed),
    :too_large(503, :headers),
  )
  expect without_headers(sent, 2_999_999us).outage is none
  expect without_headers(sent, 3s).outage == :silent
  expect without_headers(:too_large(504, :headers), 0s).outage == :silent
}

// ## Rack names

// Returns the name that a card decodes from its request, or none if it's sent no request.
fn name_as_received(rack: Str) -> Text? {
  var http = web.FakeHttp {}
  reply = with Http = edit http { ask(web.site("http://pdu"), rack) }
  expect reply.answer is :failed(_)

  request = try http.sent.first()
  segment = request.url.strip_prefix("http://pdu/racks/") else panic("it asks for a rack")
  expect segment.find_in(ascii_set("/?#")) is none
  segment.percent_decode() else panic("the name is properly escaped")
}

test "a card is asked for each rack, by just the rack's name" (rack: RackName) {
  expect name_as_received(rack) == rack
}

const name_pieces: List<Text> = [
  "",
  "A",
  " ",
  "\t",
  "\x00",
  ".",
  ";",
  "/",
  `\`,
  "%",
  "%2e",
  "%2F",
  "%5c",
  "%25",
  "%00",
  "%C0",
  "~~",
]

test "a name is allowed exactly if it can be asked for, and isn't blank or split by a slash" {
  for first in name_pieces {
    for second in name_pieces {
      for third in name_pieces {
        name = first + second + third
        is_usable = name_as_received(name) == name and not name.is_blank() and not name.has('/')
        expect (name, RackName.of(name) is not none) == (name, is_usable)
      }
    }
  }
}

test "marks that mean something in a URL are escaped" {
  name = each("A#1", "A?1", "50%", "%41", `A\1`, "é")
  expect name_as_received(name) == name
}

test "a name that a server might decode as another path isn't sent" {
  expect name_as_received(each("\x00", "%00", "%C0", "%2e", "..;1", `..\1`)) is none
}
