// One attempt to read a rack from its management card, and what its result means.
import web
import ./limiter { Cap }
import ./pace { Pace }
import ./reading { Reading }

// This is for a whole attempt, including the time that it takes to connect.
const timeout = 30s
const connect_timeout = 5s

// A proxy hides a frozen card behind a failure of its own, which takes at least this long to come.
const proxy_patience = 3s

const broke_off = "the card's answer broke off"

pub type Answer = reading(Reading) | failed(reason: Text)

pub spec fn has_every_phase(answer: Answer) -> Bool {
  answer is :reading(reading)
    and reading.l1 is not none
    and reading.l2 is not none
    and reading.l3 is not none
}

pub fn Answer.is_complete(self) -> Bool {
  claim result == has_every_phase(self)

  self is :reading(Reading { l1: some(_), l2: some(_), l3: some(_) })
}

// What one attempt showed to be wrong with the card as a whole, and not with one rack.
pub type Outage = silent | unreachable

pub data Reply {
  answer: Answer,
  is_worth_retrying: Bool,
  cap: Cap,
  pause: Duration,
  outage: Outage? = none,
}

// How an attempt ended, as far as that shows whether the card is still there.
type Ending = status(u16) | no_response | dropped | not_connected | other

// For an attempt that ended after `elapsed`, with no headers to show for it.
spec fn has_stopped_answering(sent: web.SendResult, elapsed: Duration) -> Bool {
  is_dropped = sent is :lost(_) | :not_sent(:peer_closed)
  is_5xx = sent.status() is some(500..=599)
  sent is :timed_out or sent.status() is some(504) or ((is_dropped or is_5xx) and elapsed >= 3s)
}

// Sends one request at most. The client would resend by itself if a pooled connection dropped, and
// the limiter wouldn't hear of that, so each request has a connection of its own.
pub fn ask(site: web.Site, rack: Str) -> Reply {
  claim web.Http.send.calls.size <= 1

  // The request goes straight to this site: through no proxy, and after no redirect.
  claim never uses network except [web.Client.open, web.Call.next, web.Http.close]
  claim before web.Client.open(api, _, request, _) {
    api.site == site
      and api.network is some(web.Network { http: none, https: none, channel: none, .. })
      and request.max_redirects == 0
  }

  // Whatever becomes of the body, the headers decide the limit, the pause and the retry.
  claim every interpret(_, _) returned reply {
    result.cap == reply.cap
      and result.pause == reply.pause
      and result.is_worth_retrying == reply.is_worth_retrying
      and result.outage == reply.outage
  }

  // With no headers to go by, a card is asked again only if the request never left or the
  // connection soon ended. Any other request may still be waiting, or have had an unseen answer.
  claim interpret returned _ or any web.Client.open(_, _, _, _) failed sent {
    any without_headers(_, elapsed) returned _ {
      (result.outage is :silent) == has_stopped_answering(sent, elapsed)
        and if sent is :not_sent(_) | :invalid(_) | :lost(_) and result.outage is not :silent {
          result.cap is :unknown and result.is_worth_retrying
        } else {
          result.cap is :closed and not result.is_worth_retrying
        }
    }
  }

  // A card that has stopped answering gets no further request, for this rack or any other.
  claim if result.outage is :silent { result.cap is :closed and not result.is_worth_retrying }

  start = Clock.monotonic()
  api = web.Client { site, timeout, network: web.Network { reuse: :never, connect_timeout } }

  // The card's limit and Retry-After have to be seen even if the body breaks off. `open` gives the
  // headers of a 2xx before its body, and truncate_body keeps those of a 4xx or 5xx.
  var call = api.open("/racks/{rack}", web.Request { truncate_body: true }, timeout) catch sent {
    :response(response) = sent else return without_headers(sent, Clock.monotonic() - start)
    return interpret(response, Clock.now())
  }

  body = read_body(edit call) catch sent {
    reason = if sent is :too_large(_, _) { "the card's answer is too large" } else { broke_off }
    reply = interpret(call.response, Clock.now())
    return Reply { ..reply, answer: :failed(reason) }
  }

  interpret(web.Response { ..call.response, body }, Clock.now())
}

fn read_body(edit call: web.Call) -> List<u8> {
  var body = List<u8>(), piece = List<u8>()
  while call.next(edit piece) { body.extend(piece) }
  body
}

fn interpret(response: web.Response, now: Moment) -> Reply {
  // The headers set the limit and the pause, whatever the body is.
  claim result.pause == Pace.from_headers(response, now).pause
  claim result.cap
    == if result.outage is :silent { :closed } else { Pace.from_headers(response, now).cap }

  claim if result.answer is :reading(_) { response.status == 200 and not result.is_worth_retrying }
  claim (result.outage is :silent)
    == (response.status == 504 or (500 <= response.status <= 599 and time_to_begin(response) >= 3s))
  claim if result.answer is :failed(_) and result.outage is not :silent {
    result.is_worth_retrying
      == (response.status is 200 | 408 | 429 or 500 <= response.status <= 599)
  }

  answer = answer_in(response)
  is_worth_retrying = answer is :failed(_) and response.status is 200 | 408 | 429 | 500..=599
  Pace { cap, pause } = Pace.from_headers(response, now)
  outage = outage_after(:status(response.status), time_to_begin(response))
  Reply { answer, is_worth_retrying, cap, pause }.with_outage(outage)
}

fn answer_in(response: web.Response) -> Answer {
  if response.status != 200 {
    return :failed("the card answered with status {response.status}")
  }

  body = response.json() catch _ { return :failed("the card's answer isn't JSON") }
  :reading(Reading.from_json(body.root()))
}

// How far into the attempt a response began. A slow body doesn't make a quick failure a slow one.
fn time_to_begin(response: web.Response) -> Duration {
  response.timing.connect + response.timing.handshake + response.timing.first_byte
}

// Another request is only known to be allowed if this one never left, or its connection ended. The
// client gives just the status of a redirect whose body breaks off, or of headers that are too
// large, and those unseen headers may have announced a limit of 0.
fn without_headers(sent: web.SendResult, elapsed: Duration) -> Reply {
  may_ask_again = sent is :not_sent(_) | :invalid(_) | :lost(_)
  reply = Reply {
    answer: :failed(reason_for(sent)),
    is_worth_retrying: may_ask_again,
    cap: if may_ask_again { :unknown } else { :closed },
    pause: 0s,
  }

  reply.with_outage(outage_after(ending_of(sent), elapsed))
}

// The client's own words are kept, except where they name settings that a user can't change.
fn reason_for(sent: web.SendResult) -> Text {
  match sent {
    :not_sent(:timed_out) => "not sent, because the connection timed out"
    :truncated(_, :timed_out | :stalled | :out_of_time | :unmarked_end) => broke_off
    :too_large(status, _) => "responded with {status}, but its answer is too large"
    else => sent.describe()
  }
}

fn ending_of(sent: web.SendResult) -> Ending {
  match sent {
    :timed_out => :no_response
    :lost(_) | :not_sent(:peer_closed) => :dropped
    :not_sent(:refused(_) | :timed_out | :untrusted(_)) => :not_connected
    else => :status(sent.status() else return :other)
  }
}

// A 5xx or a dropped connection may be a proxy's, which has left the request with a frozen card.
fn outage_after(ending: Ending, elapsed: Duration) -> Outage? {
  match ending {
    :no_response | :status(504) => :silent
    :dropped | :status(500..=599) if elapsed >= proxy_patience => :silent
    :not_connected => :unreachable
    :dropped | :status(_) | :other => none
  }
}

// A card that has stopped answering may still hold the request, and would read it together with the
// next. So it's closed, whatever else the attempt showed.
fn Reply.with_outage(take self, outage: Outage?) -> Reply {
  if outage is not :silent { return Reply { ..self, outage } }
  Reply { ..self, outage, is_worth_retrying: false, cap: :closed }
}
