// The protocol of a management card: one request for a rack, and what its result means.
import json
import time
import web
import ./limiter { Cap }
import ./phasor { Phase }

const timeout = 5s

// A card that asks for a longer wait is given up on, so that it can't hold up the whole report.
const longest_pause = 5m

// A phase is none if the card left it out, or gave something that can't be a measurement.
pub data Reading { l1: Phase?, l2: Phase?, l3: Phase? }

pub type Answer = reading(Reading) | failed(reason: Text)

pub data Reply { answer: Answer, is_worth_retrying: Bool, cap: Cap, pause: Duration }

// Sends one request at most. The client would resend by itself if a pooled connection dropped, and
// the limiter wouldn't hear of that, so each request has a connection of its own.
pub fn ask(site: web.Site, rack: Str) -> Reply {
  claim web.Http.send.calls.size <= 1

  // Whatever becomes of the body, the headers decide the limit, the pause and the retry.
  claim every interpret(_, _) returned reply {
    result.cap == reply.cap
      and result.pause == reply.pause
      and result.is_worth_retrying == reply.is_worth_retrying
  }

  claim interpret returned _ or (result.cap is :unknown and result.is_worth_retrying)

  api = web.Client { site, timeout, network: web.Network { reuse: :never } }

  // The card's limit and Retry-After have to be seen even if the body breaks off. `open` gives the
  // headers of a 2xx before its body, and truncate_body keeps those of a 4xx or 5xx.
  var call = api.open("/racks/{rack}", web.Request { truncate_body: true }, timeout) catch sent {
    :response(response) = sent else return Reply {
      answer: :failed(sent.describe()),
      is_worth_retrying: true,
      cap: :unknown,
      pause: 0s,
    }

    return interpret(response, Clock.now())
  }

  body = read_body(edit call) catch _ {
    reply = interpret(call.response, Clock.now())
    return Reply { ..reply, answer: :failed("the card's answer broke off") }
  }

  interpret(web.Response { ..call.response, body }, Clock.now())
}

fn read_body(edit call: web.Call) -> List<u8> {
  var body = List<u8>(), piece = List<u8>()
  while call.next(edit piece) { body.extend(piece) }
  body
}

spec fn announced_limit(response: web.Response) -> Size? {
  Size.of(try (try response.header("x-ratelimit-limit")).to_int())
}

// A limit that can't be read allows one request at most.
spec fn keeps_within(cap: Cap, announced: [u8]) -> Bool {
  if announced.to_int() is some(limit) and Size.of(limit) is not none {
    cap is :announced(requests) and requests <= limit
  } else {
    cap is :unknown | :announced(0 | 1)
  }
}

fn interpret(response: web.Response, now: Moment) -> Reply {
  // The survey never believes in a higher limit than the card announced, whatever the body is.
  claim if announced_limit(response) is some(limit) {
    result.cap is :announced(requests) and requests <= limit
  }

  // Every header line counts, wherever it stands and whatever the others say.
  claim every (name, value) in response.headers.raw() {
    if name.equals_no_case_ascii("x-ratelimit-limit") { keeps_within(result.cap, value) }
  }

  claim every (name, value) in response.headers.raw() {
    if name.equals_no_case_ascii("retry-after")
        and time.parse_retry_after(value, card_time(response, now)) is some(wait) {
      result.pause >= wait
    }
  }

  // Only a 200 that announces nothing shows that the card isn't busy.
  claim if result.cap is :usual {
    response.status == 200 and response.header("x-ratelimit-limit") is none
  }

  claim if response.status == 429 { result.cap is :unknown | :announced(0 | 1) }
  claim if response.retry_after(card_time(response, now)) is some(wait) { result.pause >= wait }
  claim result.pause <= 5m or result.cap is :announced(0)

  claim if result.answer is :reading(_) { response.status == 200 and not result.is_worth_retrying }
  claim if result.answer is :failed(_) {
    result.is_worth_retrying
      == (response.status is 200 | 408 | 429 or 500 <= response.status <= 599)
  }

  answer = answer_in(response)
  is_worth_retrying = answer is :failed(_) and response.status is 200 | 408 | 429 | 500..=599
  pause = response.retry_after(card_time(response, now)) else 0s
  cap = if pause > longest_pause { Cap.announced(0) } else { cap_in(response) }
  Reply { answer, is_worth_retrying, cap, pause }
}

fn answer_in(response: web.Response) -> Answer {
  if response.status != 200 {
    return :failed("the card answered with status {response.status}")
  }

  body = response.json() catch _ { return :failed("the card's answer isn't JSON") }
  :reading(Reading {
    l1: phase_in(body.at("L1")),
    l2: phase_in(body.at("L2")),
    l3: phase_in(body.at("L3")),
  })
}

fn phase_in(node: json.Node) -> Phase? {
  Phase.measured(try node.at("amps").as_float(), try node.at("degrees").as_float())
}

// A date in a Retry-After is by the card's clock, which may be far from ours.
fn card_time(response: web.Response, now: Moment) -> Moment {
  date = response.header("date") else return now
  time.parse_http(date, now) else now
}

fn cap_in(response: web.Response) -> Cap {
  header = response.header("x-ratelimit-limit") else {
    return if response.status == 200 { :usual } else { :unknown }
  }

  requests = Size.of(header.to_int() else return :unknown) else return :unknown

  // A 429 shows that the card has counted requests that we haven't, such as someone else's.
  :announced(if response.status == 429 { min(requests, 1) } else { requests })
}
