// How often and how soon a card may be asked again, going by the headers of its response.
import time
import web
import ./limiter { Cap }

// A card that asks for a longer wait is given up on, so that it can't hold up the whole report.
const longest_pause = 5m

pub data Pace { cap: Cap, pause: Duration }

// A limit that can't be read allows one request at most.
spec fn keeps_within(cap: Cap, announced: [u8]) -> Bool {
  if announced.to_int() is some(limit) and Size.of(limit) is not none {
    cap is :closed or (cap is :announced(requests) and requests <= limit)
  } else {
    cap is :closed | :unknown | :announced(0 | 1)
  }
}

pub fn Pace.from_headers(response: web.Response, now: Moment) -> Pace {
  // The survey never believes in a higher limit than any that's announced.
  claim every (name, value) in response.headers.raw() {
    if name.equals_no_case_ascii("x-ratelimit-limit") {
      every part in value.split(',').list() { keeps_within(result.cap, part.trim()) }
    }
  }

  // Nor does it pause for less time than any Retry-After asks.
  claim every (name, value) in response.headers.raw() {
    if name.equals_no_case_ascii("retry-after")
        and time.parse_retry_after(value, card_time(response, now)) is some(wait) {
      result.pause >= wait
    }
  }

  // That goes for each whole number in a list, too.
  claim every (name, value) in response.headers.raw() {
    if name.equals_no_case_ascii("retry-after") {
      every part in value.split(',').list() {
        if part.trim().all(byte => byte.is_digit())
            and time.parse_retry_after(part.trim(), card_time(response, now)) is some(wait) {
          result.pause >= wait
        }
      }
    }
  }

  // Only a 200 that announces nothing shows that the card isn't busy.
  claim if result.cap is :usual {
    response.status == 200 and every (name, _) in response.headers.raw() {
      not name.equals_no_case_ascii("x-ratelimit-limit")
    }
  }

  claim if response.status == 429 { result.cap is :closed | :unknown | :announced(0 | 1) }
  claim (result.pause > 5m) == (result.cap is :closed)

  pause = pause_in(response, now)
  Pace { cap: if pause > longest_pause { :closed } else { cap_in(response) }, pause }
}

// A date in a Retry-After is by the card's clock, which may be far from ours.
fn card_time(response: web.Response, now: Moment) -> Moment {
  date = response.header("date") else return now
  time.parse_http(date, now) else now
}

fn pause_in(response: web.Response, now: Moment) -> Duration {
  claim every part in parts_of(header_values(response, "retry-after")) {
    if part.all(byte => byte.is_digit())
        and time.parse_retry_after(part, card_time(response, now)) is some(wait) {
      result >= wait
    }
  }

  sent_at = card_time(response, now)
  values = header_values(response, "retry-after")

  // A date has a comma of its own, so it's read whole. Neither of its parts is a whole number.
  numbers = parts_of(values).filter(part => part.all(byte => byte.is_digit()))
  waits = (values + numbers).filter_map(value => time.parse_retry_after(value, sent_at))
  waits.max() else 0s
}

fn cap_in(response: web.Response) -> Cap {
  claim every part in parts_of(header_values(response, "x-ratelimit-limit")) {
    keeps_within(result, part)
  }

  claim if result is :usual {
    response.status == 200 and header_values(response, "x-ratelimit-limit").is_empty()
  }

  claim if response.status == 429 { result is :unknown | :announced(0 | 1) }

  values = header_values(response, "x-ratelimit-limit")
  if values.is_empty() and response.status == 200 { return :usual }

  limits = parts_of(values).map(part => Size.of(try part.to_int()))
  lowest = limits.filter_map(limit => limit).min() else return :unknown

  // A 429 shows that the card has counted requests that we haven't, such as someone else's.
  is_doubtful = response.status == 429 or limits.any(limit => limit is none)
  :announced(if is_doubtful { min(lowest, 1) } else { lowest })
}

// A proxy may join repeated headers with commas.
fn parts_of(values: [[u8]]) -> List<[u8]> {
  claim every value in values {
    every part in value.split(',').list() { result.has(part.trim()) }
  }

  values.flat_map(value => value.split(',').list()).map(part => part.trim())
}

// `Response.header` would give only the first, and only if it's UTF-8.
fn header_values(response: web.Response, wanted: Str) -> List<[u8]> {
  claim every (name, value) in response.headers.raw() {
    if name.equals_no_case_ascii(wanted) { result.has(value) }
  }

  response.headers.raw()
    .filter(((name, _)) => name.equals_no_case_ascii(wanted))
    .map(((_, value)) => value)
}
