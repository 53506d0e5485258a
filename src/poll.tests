// These tests poll scripted cards over a simulated network and clock. Each card counts the requests
// that it reads, and the test fails at the first one that's over the limit then in force.
import client
import fake_net
import net
import settings
import system
import test_peers { Step, with_peers }
import time
import web
import ./card { Answer }
import ./harmonics { Phase }
import ./inventory { Rack }
import ./limiter
import ./phasor { Sinusoid }
import ./reading { Reading }

with fake_net, Http = client.new_pool(quiet: true)

// ## The scripted cards

type FakeLimit = Int where 1 <= it <= 6
type FakeSeconds = Int where 1 <= it <= 3
type FakeRackCount = Int where 1 <= it <= 8
type Delay = Int where 0 <= it <= 1500
type FrozenSeconds = Int where 1 <= it <= 60
type SilentSeconds = Int where 0 <= it <= 5

type AnnouncedLimit = Int where 0 <= it <= 6

// What a card's clock shows, in seconds since 1970. It needn't agree with the survey's.
type CardTime = Int where 0 <= it <= 4_000_000_000

table FakeStatus  | code: Int {
  ok              | 200
  moved           | 307
  not_found       | 404
  timed_out       | 408
  too_many        | 429
  bad_gateway     | 502
  unavailable     | 503
  gateway_timeout | 504
}

type FakeBody = whole | empty | not_json | never_begun | broken_off | stalled | trickling

// A response in which any status can come with any headers and any body.
data Mixture {
  status: FakeStatus = :ok,
  limit: AnnouncedLimit? = none,
  retry_after: FakeSeconds? = none,
  clock: CardTime? = none,  // A card with a clock sends a Date, and gives its pause as a date.
  body: FakeBody = :whole,
  after: SilentSeconds = 0,
}

type Drop = close | reset | close_in_headers

// How a card treats one request.
type Behavior =
  | answer(delay_ms: Delay)
  | leave_out_l2
  | busy(FakeLimit)
  | drop(Drop, after: SilentSeconds)
  | hang
  | freeze(FrozenSeconds)  // On waking, it reads this request and any others that are waiting.
  | redirect
  | respond(Mixture)

// A 429 that asks for a pause.
fn refusal(retry_after: FakeSeconds) -> Behavior {
  :respond(Mixture { status: :too_many, retry_after, body: :empty })
}

// What becomes of one attempt to connect.
type Dial = accepted | refused(net.NotConnected) | ignored

table outcome_of(dial: Dial) -> fake_net.ConnectOutcome {
  :accepted     => :delay(0)
  :refused(why) => :refused(why)
  :ignored      => :silent
}

// Once the script has run out, the card accepts each connection and answers at once.
data Script {
  limit: FakeLimit,
  seconds: FakeSeconds,
  racks: FakeRackCount,
  behaviors: List<Behavior> = [],
  dials: List<Dial> = [],
}

type FakeCard {
  script: Script,
  limit_in_force: Int,
  paused_until_ms: Int = 0,
  answering_until_ms: Int = 0,
  frozen_until_ms: Int = 0,
  has_stopped_answering: Bool = false,
  arrivals_ms: List<Int> = [],
}

// Rack N draws N amps on L1, so an answer shows which rack it was for.
fn phases_json(rack: Str, has_l2: Bool = true) -> Text {
  l2 = if has_l2 { `"L2": {"amps": 0, "degrees": -120}, ` } else { "" }
  `{"L1": {"amps": ` + rack + `, "degrees": 0}, ` + l2 + `"L3": {"amps": 0, "degrees": 120}}`
}

fn phase(amps: F64, degrees: F64) -> Phase? {
  Phase { fundamental: try Sinusoid.measured(amps, degrees) }
}

fn expected(rack: Int, has_l2: Bool = true) -> Answer {
  l2 = if has_l2 { phase(0.0, 240.0) } else { none }
  :reading(Reading { l1: phase(F64(rack), 0.0), l2, l3: phase(0.0, 120.0) })
}

// The connection is left open, as a card that supports keep-alive would leave it.
fn response(status: Int, headers: Str, body: Str, delay_ms: Int = 0) -> List<Step> {
  [
    test_peers.send(
      delay_ms,
      "HTTP/1.1 {status} X\r\n{headers}content-length: {body.size}\r\n\r\n{body}",
    ),
  ]
}

fn FakeCard.receive(edit self, sent_ms: Int, rack: Str) -> List<Step> {
  behavior = @script.behaviors.get(@arrivals_ms.size) else :answer(0)
  if behavior is :freeze(seconds) { @frozen_until_ms = sent_ms + seconds * 1000 }

  // It may be frozen behind a proxy, and would then read this request together with the last.
  expect not @has_stopped_answering
  @has_stopped_answering = behavior.attempt() is :unanswered

  at_ms = max(sent_ms, @frozen_until_ms)
  @arrivals_ms.push(at_ms)
  expect @arrivals_ms.count(earlier => at_ms - earlier < @script.seconds * 1000) <= @limit_in_force
  expect at_ms >= @paused_until_ms
  expect at_ms >= @answering_until_ms  // A card has one request under way at a time.

  @limit_in_force = @script.limit
  match behavior {
    :answer(delay_ms) => {
      @answering_until_ms = at_ms + delay_ms
      response(200, "", phases_json(rack), delay_ms)
    }
    :leave_out_l2 => response(200, "", phases_json(rack, has_l2: false))
    :busy(limit) => {
      @limit_in_force = min(limit, @script.limit)
      response(200, "x-ratelimit-limit: {@limit_in_force}\r\n", phases_json(rack))
    }
    :drop(how, seconds) => {
      @limit_in_force = 1
      end = Step { after_ms: seconds * 1000, action: if how is :reset { :reset } else { :close } }
      if how is :close_in_headers { return [test_peers.send(0, "HTTP/1.1 200 X\r\n"), end] }
      [end]
    }
    :hang => []
    :freeze(_) => response(200, "", phases_json(rack), at_ms - sent_ms)
    :redirect => {
      @limit_in_force = 1
      response(307, "location: /racks/{rack}\r\n", "")
    }
    :respond(mixture) => {
      @limit_in_force = mixture.next_limit(@script.limit)
      @paused_until_ms = at_ms + (mixture.after + (mixture.retry_after else 0)) * 1000
      var steps = mixture.steps(rack)
      steps[0].after_ms = mixture.after * 1000
      steps
    }
  }
}

// The lowest limit that README.md and NOTES.md let a card enforce after this response.
fn Mixture.next_limit(self, usual: Int) -> Int {
  is_doubtful = @status is :too_many or (@status is not :ok and @limit is none)
  min(@limit else usual, if is_doubtful { 1 } else { usual })
}

fn http_date(seconds: Int) -> Text { time.format_http(Moment.from_seconds(seconds)) }

fn Mixture.steps(self, rack: Str) -> List<Step> {
  var headers = ""
  if @limit is some(limit) { headers.add("x-ratelimit-limit: {limit}\r\n") }
  if @clock is some(now) { headers.add("date: {http_date(now)}\r\n") }
  if @retry_after is some(seconds) {
    pause = @clock.map(now => http_date(now + seconds)) else "{seconds}"
    headers.add("retry-after: {pause}\r\n")
  }

  head = "HTTP/1.1 {@status.code} X\r\n{headers}content-length: 999\r\n\r\n"
  start = head + phases_json(rack)
  match @body {
    :whole => response(@status.code, headers, phases_json(rack))
    :empty => response(@status.code, headers, "")
    :not_json => response(@status.code, headers, "<h1>Busy</h1>")
    :never_begun => [test_peers.send(0, head), Step { action: :close }]
    :broken_off => [test_peers.send(0, start), Step { action: :close }]
    :stalled => [test_peers.send(0, start)]
    :trickling => [test_peers.send(0, start)] + List.filled(20, test_peers.send(900, " "))
  }
}

const first_port = 8000

fn inventory_of(scripts: [Script]) -> List<Card> {
  var cards = List<Card>(), rack_count = 0
  for i, script in scripts {
    racks = List.filled_by(script.racks, n => Rack { name: "{rack_count + n}", rating: 32 })
    rack_count += script.racks
    address = "pdu:{first_port + i}"
    url = settings.parse_url(system.any_setting("http://{address}")) else panic("it's a URL")
    cards.push(Card {
      address,
      site: web.site(url),
      limit: limiter.Limit { requests: script.limit, window: 1s * script.seconds },
      racks,
    })
  }

  cards
}

data Run { answers: List<Answer>, arrivals_ms: List<List<Int>>, recheck: Recheck?, seconds: Int }

// Polls the cards `surveys` times in a row, and returns the answers of the last.
fn run(scripts: [Script], surveys: Int = 1, recheck_wait: Duration? = none) -> Run {
  cards = inventory_of(scripts)
  var fakes = scripts.map(script => FakeCard { script, limit_in_force: script.limit })
  outcome = with_peers(
    1h,
    List.filled_by(scripts.size, i => test_peers.Server {
      port: first_port + i,
      dials: (scripts[i].dials + [:accepted]).map(dial => outcome_of(dial)),
    }),
    [],
    (event, received) => {
      request = test_peers.read_http_message(edit received) else return []
      rack = request.words().get(1)?.strip_prefix("/racks/") else panic("it asks for a rack")
      fakes[event.port - first_port].receive(event.at_ms, rack)
    },
    () => {
      for _ in 1..surveys { _ = poll(cards) }
      start = Clock.monotonic()
      results = poll(cards, recheck_wait)
      (results, Clock.monotonic() - start)
    },
  )

  (Results { polled, recheck }, elapsed) = outcome.result else panic("the survey ends")
  expect polled.map(entry => entry.rack) == cards.flat_map(source => source.racks)
  Run {
    answers: polled.map(entry => entry.answer),
    arrivals_ms: fakes.map(fake => fake.arrivals_ms),
    recheck,
    seconds: elapsed.seconds(),
  }
}

fn Run.arrival_seconds(self, card_index: Int) -> List<Int> {
  @arrivals_ms[card_index].map(ms => ms / 1000)
}

// ## A plain model of the rules in README.md and NOTES.md for trying again and giving up

type Attempt = read(has_l2: Bool) | retry | give_up | unanswered

fn Behavior.attempt(self) -> Attempt {
  match self {
    :answer(_) | :busy(_) => :read(true)
    :leave_out_l2 => :read(false)
    :freeze(seconds) if seconds < 30 => :read(true)
    :freeze(_) | :hang => :unanswered
    :respond(Mixture { status: :gateway_timeout, .. }) => :unanswered
    :respond(mixture) if mixture.status.code >= 500 and mixture.after >= 3 => :unanswered
    :drop(_, seconds) if seconds >= 3 => :unanswered
    :drop(_, _) => :retry
    :respond(Mixture { status: :ok, body: :whole, .. }) => :read(true)
    :redirect | :respond(Mixture { status: :moved | :not_found, .. }) => :give_up
    :respond(_) => :retry
  }
}

fn Mixture.closes_card(self) -> Bool {
  @limit == 0 or (@status is :moved and @body is :never_begun | :broken_off | :stalled | :trickling)
}

const stopped_answering = Answer.failed("not asked, because the card stopped answering")
const not_reached = Answer.failed("not asked, because the card couldn't be reached")

// A rack that goes unread has none, unless it's skipped because of an earlier rack.
data Modeled {
  readings: List<Answer?> = [],
  dials: Int = 0,
  requests: Int = 0,
  is_closed: Bool = false,
}

fn Modeled.ask_for(edit self, script: Script, racks: [Int]) -> List<Answer?> {
  var readings = List<Answer?>(), skipped: Answer? = none
  for rack in racks {
    var reading = skipped
    requests_before = @requests
    for _ in 0..3 {
      if @is_closed or skipped is not none { break }
      @dials += 1
      if script.dials.get(@dials - 1) is some(:refused(_) | :ignored) { continue }

      behavior = script.behaviors.get(@requests) else :answer(0)
      @requests += 1
      @is_closed = behavior.attempt() is :unanswered
        or (behavior is :respond(mixture) and mixture.closes_card())
      if behavior.attempt() is :read(has_l2) { reading = expected(rack, has_l2) }
      if behavior.attempt() is :unanswered { skipped = stopped_answering }
      if behavior.attempt() is not :retry { break }
    }

    if @requests == requests_before and not @is_closed { skipped = skipped else not_reached }
    readings.push(reading)
  }

  readings
}

fn modeled(script: Script, first_rack: Int) -> Modeled {
  var model = Modeled {}
  readings = model.ask_for(script, List.filled_by(script.racks, n => first_rack + n))
  Modeled { ..model, readings }
}

fn Modeled.recheck(edit self, script: Script, first_rack: Int) -> Recheck {
  incomplete = List
    .filled_by(script.racks, n => first_rack + n)
    .filter(rack => @readings[rack - first_rack] != expected(rack))
  var completed = 0
  for i, reading in @ask_for(script, incomplete) {
    if reading != expected(incomplete[i]) { continue }
    @readings[incomplete[i] - first_rack] = reading
    completed += 1
  }

  Recheck { incomplete: incomplete.size, completed }
}

fn as_modeled(answer: Answer) -> Answer? {
  if answer is :failed(reason) and not reason.starts_with("not asked") { none } else { answer }
}

fn expect_as_modeled(scripts: [Script], recheck_wait: Duration? = none) {
  got = run(scripts, recheck_wait: recheck_wait)
  var readings = List<Answer?>(), total = Recheck { incomplete: 0, completed: 0 }
  for i, script in scripts {
    var model = modeled(script, first_rack: readings.size)
    if recheck_wait is not none {
      recheck = model.recheck(script, first_rack: readings.size)
      total.incomplete += recheck.incomplete
      total.completed += recheck.completed
    }

    expect got.arrivals_ms[i].size == model.requests
    readings.extend(model.readings)
  }

  expect got.answers.map(answer => as_modeled(answer)) == readings
  expect got.recheck == recheck_wait.map(_ => total)
}

// ## One round

test "cards are polled side by side, each as fast as its own limit allows" {
  got = run([Script { limit: 3, seconds: 1, racks: 7 }, Script { limit: 1, seconds: 2, racks: 3 }])
  expect got.answers == List.filled_by(10, rack => expected(rack))
  expect got.arrival_seconds(0) == [1, 1, 1, 2, 2, 2, 3]
  expect got.arrival_seconds(1) == [2, 4, 6]
}

test "a busy card is polled more slowly, until it recovers" {
  got = run([Script { limit: 4, seconds: 1, racks: 6, behaviors: [:busy(1), :busy(1)] }])
  expect got.answers == List.filled_by(6, rack => expected(rack))
  expect got.arrival_seconds(0) == [1, 2, 3, 3, 3, 3]
}

test "a missing phase is passed on as missing" {
  got = run([Script { limit: 4, seconds: 1, racks: 2, behaviors: [:leave_out_l2] }])
  expect got.answers == [expected(0, has_l2: false), expected(1)]
}

test "a request that fails is sent again" {
  failure = each(
    Behavior.drop(:close, 0),
    refusal(3),
    :respond(Mixture { status: :unavailable, retry_after: 3, body: :never_begun }),
    :respond(Mixture { body: :stalled }),
    :respond(Mixture { status: :timed_out }),
  )
  got = run([Script { limit: 4, seconds: 1, racks: 2, behaviors: [:answer(0), failure, failure] }])
  expect got.answers == [expected(0), expected(1)] and got.arrivals_ms[0].size == 4
}

test "a rack is given up after three attempts, and the next is still read" {
  behaviors = List.filled(3, refusal(1))
  got = run([Script { limit: 4, seconds: 1, racks: 2, behaviors }])
  expect got.answers == [:failed("the card answered with status 429"), expected(1)]
}

test "a card that can't be reached three times for a rack loses only its unread racks" {
  dial = each(Dial.ignored, :refused(each(net.NotConnected.all)))
  got = run([
    Script { limit: 4, seconds: 1, racks: 4, dials: [:accepted, dial, :ignored, dial] },
    Script { limit: 1, seconds: 3, racks: 8 },
  ])

  expect got.answers[0] == expected(0) and got.arrivals_ms[0].size == 1
  expect got.answers[1] is :failed(reason) and reason.starts_with("not sent")
  expect got.answers[2..] == [not_reached, not_reached] + List.filled_by(8, i => expected(4 + i))
}

test "a card that's reached in any of a rack's attempts is still asked for its next rack" {
  var dials = List.filled(3, Dial.refused(:not_listening))
  dials[each(0..3)] = :accepted
  behaviors = [each(Behavior.drop(:close, 0), :respond(Mixture { status: :unavailable }))]

  // The next rack's first two attempts fail too, which doesn't add to the count.
  got = run([
    Script { limit: 4, seconds: 1, racks: 2, behaviors, dials: dials + [:ignored, :ignored] },
  ])
  expect got.answers[0] is :failed(_) and got.answers[1] == expected(1)
}

test "a row says plainly that a connection timed out" {
  got = run([Script { limit: 4, seconds: 1, racks: 1, dials: List.filled(3, Dial.ignored) }])
  expect got.answers == [:failed("not sent, because the connection timed out")]
}

test "a row says plainly that a redirect's body stalled" {
  stalling = Mixture { status: :moved, body: each(:stalled, :trickling) }
  got = run([Script { limit: 4, seconds: 1, racks: 2, behaviors: [:respond(stalling)] }])
  expect got.answers
    == [:failed("the card's answer broke off"), :failed("the card is accepting no requests")]
}

test "connecting is given 5 s" {
  got = run([Script { limit: 4, seconds: 1, racks: 1, dials: [:ignored] }])
  expect got.answers == [expected(0)] and got.arrival_seconds(0) == [7]
}

test "a redirect isn't followed, since that request would have no turn" {
  got = run([Script { limit: 1, seconds: 1, racks: 2, behaviors: [:redirect] }])
  expect got.answers == [:failed("the card answered with status 307"), expected(1)]
  expect got.arrival_seconds(0) == [1, 2]
}

test "a limit of 0 is obeyed, whatever the status and the body that it comes with" {
  closing = Mixture { status: each(FakeStatus.all), limit: 0, body: each(FakeBody.all) }
  got = run([Script { limit: 4, seconds: 1, racks: 3, behaviors: [:respond(closing)] }])
  expect got.arrival_seconds(0) == [1]
}

test "a card that closes loses only its own unread racks" {
  closing = Behavior.respond(Mixture { limit: 0 })
  got = run([
    Script { limit: 4, seconds: 1, racks: 4, behaviors: [:answer(0), closing] },
    Script { limit: 1, seconds: 1, racks: 2 },
  ])

  closed = Answer.failed("the card is accepting no requests")
  expect got.answers == [expected(0), expected(1), closed, closed, expected(4), expected(5)]
}

test "a lower limit is obeyed when it comes with a body that's no use" {
  busy = Behavior.respond(Mixture { limit: 1, body: each(:not_json, :broken_off) })
  got = run([Script { limit: 4, seconds: 1, racks: 1, behaviors: [busy, busy] }])
  expect got.answers == [expected(0)] and got.arrival_seconds(0) == [1, 2, 3]
}

test "a Retry-After is obeyed on a 200 whose body breaks off" {
  pausing = Mixture { retry_after: 3, body: :broken_off }
  got = run([Script { limit: 4, seconds: 1, racks: 1, behaviors: [:respond(pausing)] }])
  expect got.answers == [expected(0)] and got.arrival_seconds(0) == [1, 4]
}

test "a body that never ends is no reading, even if what came of it is JSON" {
  behaviors = List.filled(3, Behavior.respond(Mixture { body: each(:broken_off, :stalled) }))
  got = run([Script { limit: 4, seconds: 1, racks: 1, behaviors }])
  expect got.answers == [:failed("the card's answer broke off")] and got.arrivals_ms[0].size == 3
}

test "a card that freezes is waited for, and then reads one request at a time" {
  seconds = each(15, 28, 29)
  got = run([Script { limit: 1, seconds: 1, racks: 3, behaviors: [:freeze(seconds)] }])
  expect got.answers == [expected(0), expected(1), expected(2)]
  expect got.arrival_seconds(0) == [seconds + 1, seconds + 2, seconds + 3]
}

test "a card that gives no response in 30 s isn't asked again, and loses only its unread racks" {
  got = run([
    Script { limit: 4, seconds: 1, racks: 4, behaviors: [:answer(0), each(:hang, :freeze(31))] },
    Script { limit: 1, seconds: 1, racks: 2, behaviors: [:freeze(20), :freeze(20)] },
  ])

  expect got.answers[..4]
    == [expected(0), :failed("no response in time"), stopped_answering, stopped_answering]
  expect got.answers[4..] == [expected(4), expected(5)] and got.arrivals_ms[0].size == 2
}

test "a card that a proxy gave up on isn't asked again, and loses only its unread racks" {
  failure = each(
    Behavior.respond(Mixture { status: :gateway_timeout, after: each(0, 5) }),
    :respond(Mixture { status: each(:bad_gateway, :unavailable), after: each(3, 5) }),
    :drop(each(Drop.all), each(3, 5)),
  )
  scripts = [
    Script { limit: 1, seconds: 1, racks: 4, behaviors: [:answer(0), failure] },
    Script { limit: 1, seconds: 3, racks: 4 },
  ]

  got = run(scripts, recheck_wait: each(none, 600s))
  expect got.answers[0] == expected(0) and got.arrivals_ms[0].size == 2
  expect got.answers[1] is :failed(reason) and not reason.starts_with("not asked")
  expect got.answers[2..]
    == [stopped_answering, stopped_answering] + List.filled_by(4, i => expected(4 + i))
}

test "a failure in under 3 s is tried again, as is a slow one that's neither a 5xx nor a drop" {
  failure = each(
    Behavior.respond(Mixture { status: each(:bad_gateway, :unavailable), after: 2 }),
    :drop(each(Drop.all), 2),
    :respond(Mixture { status: each(:timed_out, :too_many), after: 5 }),
    :respond(Mixture { body: each(:not_json, :broken_off), after: 5 }),
  )
  got = run([Script { limit: 4, seconds: 1, racks: 2, behaviors: [failure, failure] }])
  expect got.answers == [expected(0), expected(1)] and got.arrivals_ms[0].size == 4
}

test "a wait for a connection doesn't make a quick failure a slow one" {
  slow = List.filled(128, Script { limit: 1, seconds: 1, racks: 1, behaviors: [:freeze(10)] })
  failure = each(Behavior.drop(:close, 0), :respond(Mixture { status: :unavailable }))
  got = run(slow + [Script { limit: 1, seconds: 2, racks: 1, behaviors: [failure] }])
  expect got.answers[128] == expected(128) and got.arrival_seconds(128) == [11, 13]
}

test "an attempt is given 30 s in all, however the card drags its body out" {
  slow = each(
    Behavior.respond(Mixture { limit: 1, body: :stalled }),
    :respond(Mixture { limit: 1, body: :trickling }),
    :respond(Mixture { status: :unavailable, body: :trickling }),
  )

  // The attempt is followed by a wait of one window.
  got = run([Script { limit: 4, seconds: 1, racks: 1, behaviors: [slow] }])
  expect got.answers == [expected(0)] and got.arrival_seconds(0) == [1, 32]
}

test "a survey that follows another stays within the limit" {
  expect run([Script { limit: 2, seconds: 3, racks: 2 }], surveys: 2).arrival_seconds(0)
    == [3, 3, 6, 6]
}

test "more cards than connections are all read, 128 at a time" {
  scripts = List.filled_by(150, i => Script {
    limit: 1 + i % 3,
    seconds: 1 + i % 2,
    racks: 2,
    behaviors: [:answer(1500), :answer(1500)],
  })

  got = run(scripts)
  expect got.answers == List.filled_by(300, rack => expected(rack))

  // Each request is under way for 1.5 s.
  arrivals = got.arrivals_ms.flat_map(times => times)
  expect arrivals.map(now => arrivals.count(at => at <= now < at + 1500)).max() == 128
}

test "frozen cards that hold every connection change no other card's answers" {
  frozen = List.filled(128, Script { limit: 1, seconds: 1, racks: 2, behaviors: [:hang] })
  got = run(frozen + [Script { limit: 1, seconds: 2, racks: 2 }])
  expect got.answers[256..] == [expected(256), expected(257)]
  expect got.arrival_seconds(128) == [31, 33]
}

test "whatever a response says, the card is asked just as often as it allows" (mixture: Mixture) {
  script = Script { limit: 6, seconds: 1, racks: 3, behaviors: List.filled(2, :respond(mixture)) }
  expect run([script]).arrivals_ms[0].size == modeled(script, first_rack: 0).requests
}

test "whatever the cards do, none is asked too often, and each rack gets its own answer" (
  scripts: [Script; 3],
) {
  expect_as_modeled(scripts)
}

// Generated scripts seldom have several passing failures in a row, so every short run is tried.
test "each run of passing failures gets the attempts that the model gives it" {
  choices: List<Behavior> = [
    :answer(0),
    :drop(:close, 0),
    refusal(1),
    :respond(Mixture { status: :unavailable, retry_after: 3, body: :never_begun }),
  ]
  behaviors = [each(choices), each(choices), each(choices), each(choices)]
  expect_as_modeled([Script { limit: 2, seconds: 1, racks: 2, behaviors }], each(none, 0s))
}

// ## Rechecks

const restarting = List.filled(3, Dial.refused(:not_listening))

test "a recheck waits until every card has been polled, and asks only for the incomplete racks" {
  scripts = [
    Script { limit: 4, seconds: 1, racks: 3, behaviors: [:answer(0), :leave_out_l2] },
    Script { limit: 1, seconds: 3, racks: 2 },
  ]

  got = run(scripts, recheck_wait: 10s)
  expect got.answers == List.filled_by(5, rack => expected(rack))
  expect got.arrival_seconds(0) == [1, 1, 1, 16] and got.arrival_seconds(1) == [3, 6]
  expect got.recheck == Recheck { incomplete: 1, completed: 1 }
}

test "with no incomplete rack, a recheck doesn't wait" {
  got = run([Script { limit: 4, seconds: 1, racks: 2 }], recheck_wait: 600s)
  expect got.seconds == 1 and got.arrivals_ms[0].size == 2
  expect got.recheck == Recheck { incomplete: 0, completed: 0 }
}

test "a card that couldn't be reached gets three new attempts in a recheck" {
  dials = restarting + restarting[..each(0..3)]
  got = run([Script { limit: 4, seconds: 1, racks: 3, dials }], recheck_wait: 5s)
  expect got.answers == [expected(0), expected(1), expected(2)]
  expect got.recheck == Recheck { incomplete: 3, completed: 3 }
}

test "a card that still can't be reached is given up on again, and keeps its first reasons" {
  dials = List.filled(3, Dial.ignored) + restarting
  got = run([Script { limit: 4, seconds: 1, racks: 2, dials }], recheck_wait: 5s)
  expect got.answers == [:failed("not sent, because the connection timed out"), not_reached]
  expect got.arrivals_ms[0].is_empty() and got.recheck == Recheck { incomplete: 2, completed: 0 }
}

test "a rack that a recheck doesn't complete keeps its first answer, and isn't gone back for twice" {
  (behaviors, first): (List<Behavior>, Answer) = each(
    ([:leave_out_l2, :redirect], expected(0, has_l2: false)),
    ([:leave_out_l2, refusal(1), refusal(1), refusal(1)], expected(0, has_l2: false)),
    ([:leave_out_l2, :hang], expected(0, has_l2: false)),
    ([:redirect, :leave_out_l2], :failed("the card answered with status 307")),
  )

  got = run([Script { limit: 4, seconds: 1, racks: 1, behaviors }], recheck_wait: 0s)
  expect got.answers == [first] and got.arrivals_ms[0].size == behaviors.size
  expect got.recheck == Recheck { incomplete: 1, completed: 0 }
}

test "a recheck keeps to the requests, the lower limit and the pause of the first round" {
  (last, seconds): (Behavior, List<Int>) = each(
    (:answer(0), [1, 1, 1, 2]),
    (:busy(1), [1, 1, 2, 2]),
    (:respond(Mixture { retry_after: 3 }), [1, 1, 4, 4]),
  )

  behaviors = [Behavior.leave_out_l2, :leave_out_l2, last]
  got = run([Script { limit: 4, seconds: 1, racks: 3, behaviors }], recheck_wait: 0s)
  expect got.answers == [expected(0), expected(1), expected(2)]
  expect got.arrival_seconds(0) == [1] + seconds
}

test "a recheck doesn't ask a card that's frozen or closed, but still counts its racks" {
  ending = each(Behavior.hang, :freeze(60), :respond(Mixture { status: :unavailable, limit: 0 }))
  script = Script { limit: 1, seconds: 1, racks: 3, behaviors: [:leave_out_l2, ending] }
  got = run([script], recheck_wait: each(0s, 600s))
  expect got.answers == run([script]).answers and got.arrivals_ms[0].size == 2
  expect got.recheck == Recheck { incomplete: 3, completed: 0 }
}

type WaitSeconds = Int where 0 <= it <= 600

test "whatever the cards do, a recheck asks none too often, and completes the racks that it can" (
  scripts: [Script; 3],
  wait: WaitSeconds,
) {
  expect_as_modeled(scripts, recheck_wait: 1s * wait)
}
