// Decides when one card may be sent its next request.
//
// A card has at most one request under way. That request is counted when it ends, which is no
// earlier than when the card received it, so delays in the network can't bunch requests together.
import rate_limit { micros_of }
import time

pub type RequestCount = Int where 1 <= it <= 0x7fff_ffff
pub type WindowLength = time.Seconds where 0s < it <= 24h

// What a card accepts when it isn't busy.
pub data Limit { requests: RequestCount, window: WindowLength }

// What the end of a request showed about the card's limit.
pub type Cap =
  | usual
  | announced(Size)
  | unknown
  | closed  // The card isn't to be asked again, whatever limit it may have announced.

pub type Turn = now | after(Duration) | closed

pub type Limiter {
  pub readonly limit: Limit,
  // This is always given the usual limit, so it keeps its history when the allowance changes.
  recent: rate_limit.Window,
  allowance: Size,
  resume_at: MonotonicTime,
  counted: ProofOnly<List<MonotonicTime>>,
}
  claim @allowance <= @limit.requests
  claim @recent.is_well_formed(@limit.padded())
  claim @recent.last_seen_micros() <= micros_of(@resume_at)
  claim every t: Int {
    if t >= @recent.last_seen_micros() {
      count_in_window(@counted, @limit.window, t) <= @recent.used_at(@limit.padded(), t)
    }
  }

// How many of the requests are less than a window old at `t`, which is in microseconds.
spec fn count_in_window(requests: [MonotonicTime], window: Duration, t: Int) -> Int {
  requests.count(at => t - micros_of(at) < window.micros())
}

// The window is 2% longer than the card's, in case the card's clock runs slow.
fn Limit.padded(self) -> rate_limit.WindowLimit {
  rate_limit.WindowLimit { n: @requests, per: @window + @window / 50 }
}

// An earlier survey may just have used up the card's allowance. So a new limiter acts as if a
// request had just ended with the limit unknown, which leaves the card alone for a whole window.
pub fn Limiter.new(limit: Limit, now: MonotonicTime) -> Limiter {
  claim result.limit == limit and result.allowance == 1 and result.counted == [now]

  var limiter = Limiter {
    limit,
    recent: rate_limit.Window.new(),
    allowance: 1,
    resume_at: now,
    counted: proof_only([]),
  }

  limiter.record(now, :unknown, 0s)
  limiter
}

pub fn Limiter.turn(self, now: MonotonicTime) -> Turn {
  // One more request would still leave the card within its limit.
  claim if result is :now {
    count_in_window(@counted, @limit.window, micros_of(now)) < @allowance
  }

  claim if result is :now { now >= @resume_at }
  claim (result is :closed) == (@allowance == 0)

  if @allowance == 0 { return :closed }
  if now < @resume_at { return :after(@resume_at - now) }

  used = @limit.requests - @recent.remaining(@limit.padded(), now)
  if used < @allowance { :now } else { :after(@recent.time_until_refill(@limit.padded(), now)) }
}

// Counts a request that had its turn and has just ended. No turn is given until `pause` has passed.
pub fn Limiter.record(edit self, now: MonotonicTime, cap: Cap, pause: Duration) {
  claim @counted == old @counted + [now]
  claim @limit == old @limit
  claim @resume_at >= now + pause
  claim if cap is :announced(requests) { @allowance <= requests }
  claim if cap is :unknown { @allowance == 1 }
  claim if cap is :closed { @allowance == 0 }

  spec before = @recent
  :allowed = @recent.try_take(@limit.padded(), now) else panic("the request had a turn")
  @counted = proof_only(@counted + [now])
  @resume_at = max(@resume_at, now + max(pause, 0s))
  @allowance = match cap {
    :usual => @limit.requests
    :announced(requests) => min(requests, @limit.requests)
    :unknown => 1  // The card may have turned busy, so assume its lowest limit.
    :closed => 0
  }

  // The window has counted this request too, so it still covers everything in `counted`.
  proof rate_limit.take_keeps_well_formed(before, @recent, @limit.padded(), now, 1)
  prove every t: Int {
    @recent.has_counted_take(before, @limit.padded(), micros_of(now), 1, t)
  } by {
    rate_limit.take_counts_once(before, @recent, @limit.padded(), now, 1, t)
  }
}
