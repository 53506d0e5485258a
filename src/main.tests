// These tests run the real main against fake cards, on a simulated machine.
import json { Json }
import server/scenarios { FakeResponse, PeerRequest, Peers, peer_address, run_command, set_peer }

with scenarios

// ## The fake cards

// 20 A at 0°, 240° and 120°, each with these members as well.
fn balanced_with(l1: Str, l2: Str, l3: Str) -> Text {
  `{"L1":{"amps":20,"degrees":0,`
    + l1
    + `},"L2":{"amps":20,"degrees":240,`
    + l2
    + `},"L3":{"amps":20,"degrees":120,`
    + l3
    + "\}\}"
}

fn with_each_phase(members: Str) -> Text { balanced_with(members, members, members) }

// The members of a phase that lists 12 A of one order, and may have a THD beside that.
fn list_of(order: Int, degrees: Int, thd: Str?) -> Text {
  list = "\"harmonics\":[\{\"order\":{order},\"amps\":12,\"degrees\":{degrees}\}]"
  if thd is some(percent) { "\"thd_percent\":{percent},{list}" } else { list }
}

// These are in step, so they add up.
fn thirds(thd: Str? = none) -> Text { with_each_phase(list_of(3, 0, thd)) }

// These cancel.
fn fifths(thd: Str? = none) -> Text {
  balanced_with(list_of(5, 0, thd), list_of(5, 120, thd), list_of(5, 240, thd))
}

table phases_of(rack: Str) -> Text? {
  "balanced"     => `{"L1":{"amps":9,"degrees":0},"L2":{"amps":9,"degrees":-120},"L3":{"amps":9,"degrees":120}}`
  "lopsided"     => `{"L1":{"amps":30,"degrees":0},"L2":{"amps":5,"degrees":240},"L3":{"amps":5,"degrees":480}}`
  "no-l3"        => `{"L1":{"amps":30,"degrees":0},"L2":{"amps":5,"degrees":240}}`
  "no-l2"        => `{"L1":{"amps":7,"degrees":0},"L3":{"amps":7,"degrees":120}}`
  "only-l1"      => `{"L1":{"amps":8,"degrees":0}}`
  "idle"         => `{"L1":{"amps":90,"degrees":0},"L2":{"amps":0,"degrees":null},"L3":{"amps":0,"degrees":null}}`
  "third"        => thirds()
  "fifth"        => fifths()
  "empty-60"     => with_each_phase(`"thd_percent":60,"harmonics":[]`)
  "third-70"     => thirds(thd: "70")
  "fifth-61"     => fifths(thd: "61")
  "fifth-61.1"   => fifths(thd: "61.1")
  "no-harmonics" => with_each_phase(`"harmonics":null`)
  "thd"          => with_each_phase(`"thd_percent":60`)
  "garbled"      => with_each_phase(`"thd_percent":"60"`)
  "huge"         => thirds() + " ".repeat(17_000_000)
  else           => none
}

// Each card has the racks above, but the one named "closed" announces a limit of 0. The request
// limits are tested in poll.tests.
//
// A rack named "a~b" answers as "a" the first time, and as "b" after that.
shared type Cards {
  requests: Int = 0,
  asked_for: Set<Text> = Set(),
  log: List<Text> = [],  // the card and the rack of each request
}

Cards is Peers {
  fn respond(edit self, request: PeerRequest) -> FakeResponse {
    @requests += 1
    if request.peer == "closed" {
      return FakeResponse { status: 503, headers: [("X-RateLimit-Limit", "0")] }
    }

    ["GET", "racks", rack] = request.route else return FakeResponse { status: 400 }
    @log.push("{request.peer} {rack}")
    (first, later) = rack.cut('~')
    kind = if @asked_for.add(rack) { first } else { later else first }
    FakeResponse { body: phases_of(kind) else return FakeResponse { status: 404 } }
  }
}

with Peers = Cards {}

// ## Building an inventory

// These mirror the inventory's JSON. Their types are loose, so that a test can break its rules.
data RackEntry {
  name: Text,
  rating: json.RawJson?,
  assumed_thd: json.RawJson? = none,
  misnamed_rating: Int? = none,
  misnamed_thd: Int? = none,
}

data CardEntry {
  url: Text,
  request_limit: Int = 2,
  window_seconds: F64 = 1.0,
  racks: List<RackEntry>,
}

data InventoryFile { cards: List<CardEntry> }

RackEntry is Json {
  rating as "neutral_rating_amps"
  assumed_thd as "assumed_thd_percent"
  misnamed_rating as "rating"
  misnamed_thd as "assumed_thd"
}

CardEntry is Json
InventoryFile is Json

fn written(value: Str) -> json.RawJson { json.RawJson.read_json(value) else panic("it's JSON") }

fn card_at(url: Str, racks: [Str], rating: Int = 20) -> CardEntry {
  CardEntry { url, racks: racks.map(name => RackEntry { name, rating: written("{rating}") }) }
}

fn fake_card(name: Str, racks: [Str], rating: Int = 20) -> CardEntry {
  card_at(peer_address(name), racks, rating)
}

// Nothing listens at this card's port.
fn switched_off(port: Int, racks: [Str]) -> CardEntry { card_at("http://127.0.0.1:{port}", racks) }

// The card at 127.0.0.N, which is switched off and has one rack.
fn numbered_card(number: Int, rack: Str) -> CardEntry {
  card_at("http://127.0.0.{number}:1", [rack])
}

// Gives the named rack an assumed THD of its own, written just like this.
fn CardEntry.assuming(take self, name: Str, percent: Str) -> CardEntry {
  edit rack = @racks.first_where(entry => entry.name == name) else panic("the card has that rack")
  rack.assumed_thd = written(percent)
  self
}

fn with_inventory(cards: List<CardEntry>, story: fn()) {
  listing = json.encode(InventoryFile { cards })
  scenarios.run(main, autostart: false, files: [("racks.json", listing)], story)
}

// ## The report and the exit code

test "it prints every rack, worst first, and exits with 1 if one is over" {
  cards = [fake_card("east", ["no-l3", "balanced", "unknown"]), fake_card("west", ["lopsided"])]
  with_inventory(cards, () => {
    run = run_command("racks.json")
    expect run.stdout == """
      RANK  RACK      STATUS        LOAD  RATING  NEUTRAL  WORST  FUNDAMENTAL         L1          L2          L3
         1  lopsided  OVER        125.0%   20.00    25.00  25.00    25.00@0.0  30.00@0.0  5.00@240.0  5.00@120.0  0.0% THD assumed
         2  balanced  ok            0.0%   20.00     0.00   0.00     0.00@0.0   9.00@0.0  9.00@240.0  9.00@120.0  0.0% THD assumed
         -  no-l3     INCOMPLETE       -   20.00        -      -            -  30.00@0.0  5.00@240.0     missing
         -  unknown   INCOMPLETE       -   20.00        -      -            -          -           -           -  the card answered with status 404

      4 racks: 1 over, 0 suspect, 1 ok, 2 incomplete.
      Currents are RMS amps, and angles are the fundamental's. WORST is the most that NEUTRAL could be.

      """
    expect run.exit_code == 1 and run.stderr == ""
  })
}

test "it exits with 0 if every rack is ok" {
  with_inventory([fake_card("east", ["balanced"])], () => {
    run = run_command("racks.json")
    expect run.exit_code == 0 and run.stdout.contains("\n1 rack: 0 over, 0 suspect, 1 ok,")
  })
}

test "idle phases with no angle don't hide an overload" {
  east = fake_card("east", ["idle"], rating: 30)
  with_inventory([east], () => {
    run = run_command("racks.json")
    expect run.stdout.lines()[1].words().list().join(" ")
      == "1 idle OVER 300.0% 30.00 90.00 90.00 90.00@0.0 90.00@0.0 0.00@0.0 0.00@0.0 0.0% THD assumed"
    expect run.exit_code == 1
  })
}

test "a room with a card for each rack keeps the inventory's order" {
  names = List.filled_by(150, i => "R{150 - i}")
  with_inventory(List.filled_by(150, i => numbered_card(i + 1, names[i])), () => {
    run = run_command("racks.json")
    expect run.stdout.lines()[1..151].map(line => copy line.words().list()[1]) == names
    expect run.stdout.count("not sent, because the connection failed: connection refused") == 150
    expect run.stdout.contains("\n150 racks: 0 over, 0 suspect, 0 ok, 150 incomplete.\n")
    expect run.exit_code == 3 and run.stderr == ""
  })
}

test "no number below the table has a comma" {
  names = List.filled_by(1000, i => "R{i}")
  with_inventory([switched_off(1, names.map(name => name[..]))], () => {
    run = run_command("--recheck 0 racks.json")
    expect run.stdout.lines()[1002..1004]
      == ["1000 racks: 0 over, 0 suspect, 0 ok, 1000 incomplete.", "Recheck: 0 of 1000 completed."]
    expect run.stdout.count("not asked, because the card couldn't be reached") == 999
    expect run.exit_code == 3
  })
}

test "a suspect gives exit code 3, unless a rack is over, and isn't asked for again" {
  suspect = each("thd", "garbled")
  (other, exit_code, summary): (Str, Int, Str) = each(
    ("balanced", 3, "2 racks: 0 over, 1 suspect, 1 ok, 0 incomplete."),
    ("third", 1, "2 racks: 1 over, 1 suspect, 0 ok, 0 incomplete."),
  )
  with_inventory([fake_card("east", [suspect, other])], () => {
    run = run_command("racks.json")
    expect run.exit_code == exit_code and run.stdout.contains(summary) and Peers.requests == 2
  })
}

test "whatever fails, an overloaded rack is never passed" {
  with_inventory([fake_card("east", [each("lopsided", "third", "thd", "garbled")])], () => {
    run = simulate(() => run_command("racks.json"))
    expect run.exit_code != 0 and not run.stdout.contains("1 ok")
  })
}

test "it exits with 4 if the report can't be written" {
  with_inventory([fake_card("east", ["balanced"])], () => {
    run = scenarios.start_command("racks.json")
    run.close_output()
    expect run.wait_for_exit(1m) == 4 and run.stderr().contains("no report")
  })
}

// ## Harmonics

test "harmonics come from a list, a THD or an assumed THD" {
  east = fake_card("east", ["fifth", "no-harmonics", "thd", "garbled", "third"], rating: 30)
  with_inventory([east], () => {
    run = run_command("--assume-thd 50 racks.json")
    expect run.stdout == """
      RANK  RACK          STATUS     LOAD  RATING  NEUTRAL  WORST  FUNDAMENTAL         L1           L2           L3
         1  third         OVER     120.0%   30.00    36.00  36.00     0.00@0.0  23.33@0.0  23.33@240.0  23.33@120.0
         2  garbled       SUSPECT    0.0%   30.00     0.00      ?     0.00@0.0  20.00@0.0  20.00@240.0  20.00@120.0  harmonics can't be read
         3  thd           SUSPECT    0.0%   30.00     0.00  36.00     0.00@0.0  23.33@0.0  23.33@240.0  23.33@120.0  THD only
         4  fifth         ok         0.0%   30.00     0.00   0.00     0.00@0.0  23.33@0.0  23.33@240.0  23.33@120.0
         5  no-harmonics  ok         0.0%   30.00     0.00  30.00     0.00@0.0  22.37@0.0  22.37@240.0  22.37@120.0  50.0% THD assumed

      5 racks: 1 over, 2 suspect, 2 ok, 0 incomplete.
      Currents are RMS amps, and angles are the fundamental's. WORST is the most that NEUTRAL could be.

      """
    expect run.exit_code == 1 and run.stderr == ""
  })
}

test "a THD that exceeds its list by more than 0.20 A counts, and an assumed one never does" {
  east = fake_card("east", ["empty-60", "third-70", "fifth-61", "fifth-61.1", "fifth"], rating: 30)
  with_inventory([east], () => {
    run = run_command(each("", "--assume-thd 500 ") + "racks.json")
    expect run.stdout == """
      RANK  RACK        STATUS     LOAD  RATING  NEUTRAL  WORST  FUNDAMENTAL         L1           L2           L3
         1  third-70    OVER     120.0%   30.00    36.00  42.00     0.00@0.0  24.42@0.0  24.42@240.0  24.42@120.0  THD exceeds its list
         2  fifth-61.1  SUSPECT    0.0%   30.00     0.00  36.66     0.00@0.0  23.44@0.0  23.44@240.0  23.44@120.0  THD exceeds its list
         3  empty-60    SUSPECT    0.0%   30.00     0.00  36.00     0.00@0.0  23.33@0.0  23.33@240.0  23.33@120.0  THD exceeds its list
         4  fifth-61    ok         0.0%   30.00     0.00   0.00     0.00@0.0  23.33@0.0  23.33@240.0  23.33@120.0
         5  fifth       ok         0.0%   30.00     0.00   0.00     0.00@0.0  23.33@0.0  23.33@240.0  23.33@120.0

      5 racks: 1 over, 2 suspect, 2 ok, 0 incomplete.
      Currents are RMS amps, and angles are the fundamental's. WORST is the most that NEUTRAL could be.

      """
    expect run.exit_code == 1 and run.stderr == ""
  })
}

test "a rack's own assumed THD comes before the option's, even if it's 0" {
  (own, option, worst): (Str, Str, Str) = each(
    ("0", "--assume-thd 500 ", "0.00"),
    ("12.5", "--assume-thd 0.1 ", "7.50"),
    ("500", "", "300.00"),
    (`"30"`, "", "18.00"),
    ("null", "--assume-thd 0.1 ", "0.06"),
    ("null", "", "0.00"),
  )
  with_inventory([fake_card("east", ["no-harmonics"]).assuming("no-harmonics", own)], () => {
    expect run_command("{option}racks.json").stdout.lines()[1].words().get(6) == worst
  })
}

test "an assumed THD gives a rack that can't be reached no values" {
  off = switched_off(1, ["A01", "A02", "A03", "A04"])
  listing = off.assuming("A01", "0").assuming("A02", each("12.5", "0.1")).assuming("A03", "500")
  with_inventory([each(off, listing)], () => {
    run = run_command(each("", "--assume-thd 30 ", "--assume-thd 500 ") + "racks.json")
    expect run.stdout == """
      RANK  RACK  STATUS      LOAD  RATING  NEUTRAL  WORST  FUNDAMENTAL  L1  L2  L3
         -  A01   INCOMPLETE     -   20.00        -      -            -   -   -   -  not sent, because the connection failed: connection refused
         -  A02   INCOMPLETE     -   20.00        -      -            -   -   -   -  not asked, because the card couldn't be reached
         -  A03   INCOMPLETE     -   20.00        -      -            -   -   -   -  not asked, because the card couldn't be reached
         -  A04   INCOMPLETE     -   20.00        -      -            -   -   -   -  not asked, because the card couldn't be reached

      4 racks: 0 over, 0 suspect, 0 ok, 4 incomplete.
      Currents are RMS amps, and angles are the fundamental's. WORST is the most that NEUTRAL could be.

      """
    expect run.exit_code == 3 and run.stderr == ""
  })
}

// ## Cards that give no reading

test "a card that's down makes only its own racks incomplete, and the exit code 3" {
  with_inventory([fake_card("east", ["balanced"]), fake_card("west", ["lopsided"])], () => {
    set_peer("west", each(:status(500), :drop))
    run = run_command("racks.json")
    expect run.stdout.contains("2 racks: 0 over, 0 suspect, 1 ok, 1 incomplete.")
    expect run.exit_code == 3 and run.stderr == ""
  })
}

test "a whole answer of 17 MB is too large, and gets three attempts" {
  with_inventory([fake_card("east", ["huge", "balanced"])], () => {
    run = run_command("racks.json")
    expect run.stdout.lines()[2].ends_with("  the card's answer is too large")
    expect run.stdout.contains("1 ok, 1 incomplete.") and Peers.requests == 4
  })
}

test "a switched-off card holds up the report for just one rack's attempts" {
  off = switched_off(1, ["A01", "A02", "A03", "A04", "A05", "A06", "A07", "A08"])
  with_inventory([CardEntry { ..off, window_seconds: 60.0 }], () => {
    run = scenarios.start_command("racks.json")
    expect run.wait_for_exit(185s) == 3 and run.stderr() == ""
    expect run.stdout() == """
      RANK  RACK  STATUS      LOAD  RATING  NEUTRAL  WORST  FUNDAMENTAL  L1  L2  L3
         -  A01   INCOMPLETE     -   20.00        -      -            -   -   -   -  not sent, because the connection failed: connection refused
         -  A02   INCOMPLETE     -   20.00        -      -            -   -   -   -  not asked, because the card couldn't be reached
         -  A03   INCOMPLETE     -   20.00        -      -            -   -   -   -  not asked, because the card couldn't be reached
         -  A04   INCOMPLETE     -   20.00        -      -            -   -   -   -  not asked, because the card couldn't be reached
         -  A05   INCOMPLETE     -   20.00        -      -            -   -   -   -  not asked, because the card couldn't be reached
         -  A06   INCOMPLETE     -   20.00        -      -            -   -   -   -  not asked, because the card couldn't be reached
         -  A07   INCOMPLETE     -   20.00        -      -            -   -   -   -  not asked, because the card couldn't be reached
         -  A08   INCOMPLETE     -   20.00        -      -            -   -   -   -  not asked, because the card couldn't be reached

      8 racks: 0 over, 0 suspect, 0 ok, 8 incomplete.
      Currents are RMS amps, and angles are the fundamental's. WORST is the most that NEUTRAL could be.

      """
  })
}

test "each switched-off card is given up on by itself" {
  cards = [
    switched_off(1, ["A01", "A02"]),
    fake_card("west", ["balanced"]),
    switched_off(2, ["B01", "B02", "B03"]),
  ]

  with_inventory(cards, () => {
    run = run_command("racks.json")
    expect run.stdout == """
      RANK  RACK      STATUS      LOAD  RATING  NEUTRAL  WORST  FUNDAMENTAL        L1          L2          L3
         1  balanced  ok          0.0%   20.00     0.00   0.00     0.00@0.0  9.00@0.0  9.00@240.0  9.00@120.0  0.0% THD assumed
         -  A01       INCOMPLETE     -   20.00        -      -            -         -           -           -  not sent, because the connection failed: connection refused
         -  A02       INCOMPLETE     -   20.00        -      -            -         -           -           -  not asked, because the card couldn't be reached
         -  B01       INCOMPLETE     -   20.00        -      -            -         -           -           -  not sent, because the connection failed: connection refused
         -  B02       INCOMPLETE     -   20.00        -      -            -         -           -           -  not asked, because the card couldn't be reached
         -  B03       INCOMPLETE     -   20.00        -      -            -         -           -           -  not asked, because the card couldn't be reached

      6 racks: 0 over, 0 suspect, 1 ok, 5 incomplete.
      Currents are RMS amps, and angles are the fundamental's. WORST is the most that NEUTRAL could be.

      """
    expect run.exit_code == 3 and run.stderr == ""
  })
}

test "a card that announces a limit of 0 costs no rack its row" {
  cards = [fake_card("closed", ["balanced", "no-l3"]), fake_card("west", ["lopsided"])]
  with_inventory(cards, () => {
    run = run_command("racks.json")
    expect run.stdout.count("the card is accepting no requests") == 2
    expect run.stdout.contains("3 racks: 1 over, 0 suspect, 0 ok, 2 incomplete.")
    expect run.exit_code == 1 and run.stderr == "" and Peers.requests == 2
  })
}

// ## Rechecks

test "a rack that's completed is judged and ranked like any other, and the rest keep their rows" {
  cards = [
    fake_card("east", ["no-l3~balanced", "balanced~lopsided", "no-l3~no-l2", "no-l2~unknown"]),
    fake_card("west", ["only-l1~no-l2", "unknown~no-l3", "unknown~thd", "no-l2~lopsided"]),
  ]

  with_inventory(cards, () => {
    run = run_command("--recheck 5 racks.json")
    expect run.stdout == """
      RANK  RACK               STATUS        LOAD  RATING  NEUTRAL  WORST  FUNDAMENTAL         L1           L2           L3
         1  no-l2~lopsided     OVER        125.0%   20.00    25.00  25.00    25.00@0.0  30.00@0.0   5.00@240.0   5.00@120.0  0.0% THD assumed
         2  unknown~thd        SUSPECT       0.0%   20.00     0.00  36.00     0.00@0.0  23.33@0.0  23.33@240.0  23.33@120.0  THD only
         3  no-l3~balanced     ok            0.0%   20.00     0.00   0.00     0.00@0.0   9.00@0.0   9.00@240.0   9.00@120.0  0.0% THD assumed
         4  balanced~lopsided  ok            0.0%   20.00     0.00   0.00     0.00@0.0   9.00@0.0   9.00@240.0   9.00@120.0  0.0% THD assumed
         -  no-l3~no-l2        INCOMPLETE       -   20.00        -      -            -  30.00@0.0   5.00@240.0      missing
         -  no-l2~unknown      INCOMPLETE       -   20.00        -      -            -   7.00@0.0      missing   7.00@120.0
         -  only-l1~no-l2      INCOMPLETE       -   20.00        -      -            -   8.00@0.0      missing      missing
         -  unknown~no-l3      INCOMPLETE       -   20.00        -      -            -          -            -            -  the card answered with status 404

      8 racks: 1 over, 1 suspect, 2 ok, 4 incomplete.
      Recheck: 3 of 7 completed.
      Currents are RMS amps, and angles are the fundamental's. WORST is the most that NEUTRAL could be.

      """
    expect run.exit_code == 1 and run.stderr == "" and Peers.requests == 15
  })
}

test "each rack is asked for at its own card, in a recheck too" {
  cards = [fake_card("east", ["balanced", "no-l2"]), fake_card("west", ["no-l3"])]
  with_inventory(cards, () => {
    expect run_command("--recheck 0 racks.json").exit_code == 3
    expect Peers.log.sorted()
      == ["east balanced", "east no-l2", "east no-l2", "west no-l3", "west no-l3"]
  })
}

test "the longest wait is kept, and the exit code follows the final rows" {
  with_inventory([fake_card("east", ["no-l3~balanced"])], () => {
    run = scenarios.start_command("--recheck 600 racks.json")
    expect run.wait_for_exit(601s) is none and Peers.requests == 1 and run.stdout() == ""
    expect run.wait_for_exit(1s) == 0 and run.stdout().contains("Recheck: 1 of 1 completed.")
  })
}

test "a suspect is complete, so it isn't rechecked or waited for" {
  with_inventory([fake_card("east", ["thd~balanced", "garbled~balanced"])], () => {
    run = scenarios.start_command("--recheck 600 racks.json")
    expect run.wait_for_exit(2s) == 3 and Peers.requests == 2
    expect run.stdout().contains("2 suspect, 0 ok, 0 incomplete.\nRecheck: 0 of 0 completed.\n")
  })
}

test "a recheck of cards that are still switched off only adds its line to the report" {
  (options, cards, counts): (Str, List<CardEntry>, Str) = each(
    ("--recheck 0", [switched_off(1, ["A01"])], "0 of 1"),
    (
      "--recheck 1",
      [switched_off(1, ["A01", "A02", "A03"]), switched_off(2, ["B01", "B02"])],
      "0 of 5",
    ),
    (
      "--recheck 3",
      [
        CardEntry { ..switched_off(2, ["B01"]), window_seconds: 0.2 },
        CardEntry { ..switched_off(1, ["A01", "A02"]), window_seconds: 0.1 },
      ],
      "0 of 3",
    ),
    (
      "--assume-thd 40 --recheck 2",
      [switched_off(1, ["A01", "A02"]).assuming("A01", "12.5")],
      "0 of 2",
    ),
  )

  with_inventory(cards, () => {
    plain = run_command("racks.json").stdout
    run = run_command("{options} racks.json")
    expect not plain.contains("Recheck")
    (above, some(legend)) = plain.cut_text("Currents") else panic("a report has a legend")
    expect run.stdout == "{above}Recheck: {counts} completed.\nCurrents{legend}"
    expect run.exit_code == 3 and run.stderr == ""
  })
}

test "whatever fails, a recheck never joins two answers into a complete rack" {
  with_inventory([fake_card("east", ["no-l3~no-l2"])], () => {
    run = simulate(() => run_command("--recheck 1 racks.json"))
    expect run.exit_code != 0 and not run.stdout.contains("0 incomplete")
  })
}

// ## Checking the inventory

test "the inventory has to be named, and to exist" {
  with_inventory([], () => { expect run_command(each("", "other.json")).exit_code == 2 })
}

test "a bad inventory is refused before any card is asked" {
  east = fake_card("east", ["balanced"])
  too_exact = RackEntry { name: "balanced", rating: written("31.999") }
  unrated = RackEntry { name: "balanced", rating: none }
  misnamed = RackEntry { ..unrated, misnamed_rating: 20 }
  (cards, message): (List<CardEntry>, Text) = each(
    ([], "the inventory has no racks"),
    ([switched_off(1, []), switched_off(2, [])], "the inventory has no racks"),
    ([east, fake_card("east", ["lopsided"])], "is listed twice"),
    ([switched_off(1, ["A01"]), card_at("HTTP://[::ffff:127.0.0.1]:1/", ["B01"])], "twice"),
    ([CardEntry { ..east, request_limit: 0 }], ":1: request_limit must be"),
    ([CardEntry { ..east, window_seconds: 0.0 }], ":1: window_seconds"),
    ([CardEntry { ..east, window_seconds: 86_401.0 }], ":1: window_seconds"),
    ([east, fake_card("west", ["balanced"])], "rack balanced is listed twice"),
    ([card_at("ftp://127.0.0.1:1", ["balanced"])], "cards[0].url"),
    ([east, card_at("ftp://127.0.0.1:2", ["B01"])], "cards[1].url"),
    ([CardEntry { ..east, racks: [too_exact] }], "neutral_rating_amps"),
    ([CardEntry { ..east, racks: [unrated] }], "neutral_rating_amps"),
    ([CardEntry { ..east, racks: [misnamed] }], "isn't allowed here"),
    (
      [CardEntry { ..east, racks: [RackEntry { ..east.racks[0], misnamed_thd: 30 }] }],
      "assumed_thd",
    ),
  )
  with_inventory(cards, () => {
    run = run_command("racks.json")
    expect run.stderr.contains(message)
    expect run.exit_code == 2 and run.stdout == "" and Peers.requests == 0
  })
}

test "a bad inventory is refused without waiting for a recheck" {
  with_inventory([fake_card("east", ["A01"]), fake_card("west", ["A01"])], () => {
    run = scenarios.start_command("--recheck 600 racks.json")
    expect run.wait_for_exit(1s) == 2 and run.stdout() == "" and run.stderr().contains("A01")
  })
}

test "a card or a rack that's repeated far down the inventory is refused at once" {
  (last, message): (CardEntry, Str) =
    each((numbered_card(1, "R41"), "127.0.0.1"), (numbered_card(41, "R17"), "R17"))
  with_inventory(List.filled_by(40, i => numbered_card(i + 1, "R{i + 1}")) + [last], () => {
    run = scenarios.start_command("racks.json")
    expect run.wait_for_exit(1s) == 2 and run.stdout() == "" and run.stderr().contains(message)
  })
}

test "a bad assumed_thd_percent is refused before any card is asked" {
  percent = each("500.1", "12.34", "-1", "1e99", `"x"`, `"501"`, "true", "[30]")
  east = fake_card("east", ["thd", "no-harmonics"])
    .assuming("thd", "20")
    .assuming("no-harmonics", percent)
  with_inventory([east], () => {
    run = run_command(each("", "--assume-thd 30 ") + "racks.json")
    expect run.stderr.contains("assumed_thd_percent")
    expect run.exit_code == 2 and run.stdout == "" and Peers.requests == 0
  })
}

test "a name that can't be asked for is refused before any card is asked" {
  name = each("..", "%2e%2e", "..;1", "%00")
  cards: List<CardEntry> = each(
    [fake_card("east", [name])],
    [fake_card("east", ["balanced", name])],
    [fake_card("east", ["balanced"]), fake_card("west", [name])],
  )
  with_inventory(cards, () => {
    run = run_command("racks.json")
    expect run.exit_code == 2 and run.stdout == "" and Peers.requests == 0
    expect run.stderr.contains("name")
  })
}

test "an odd name that can be asked for is still polled" {
  names: List<Str> = ["50%", "a;b", "...", "a%2eb", "%2f", "~~a"]
  with_inventory([fake_card("east", names)], () => {
    run = run_command("racks.json")
    expect run.exit_code == 3 and run.stdout.contains("6 racks") and Peers.requests == 6
  })
}

test "the longest window and the largest rating are accepted" {
  east = fake_card("east", ["lopsided"], rating: 1_000_000)
  with_inventory([CardEntry { ..east, window_seconds: 86_400.0 }], () => {
    run = scenarios.start_command("racks.json")
    expect run.wait_for_exit(24h) is none and Peers.requests == 0
    expect run.wait_for_exit(1h) == 0
  })
}

test "a card may have no racks, and a rack's numbers may be in quotes" {
  racks = [
    RackEntry { name: "Row A 1", rating: written("0.01") },
    RackEntry { name: "A02", rating: written(`"12.5"`), assumed_thd: written("null") },
    RackEntry { name: "A03", rating: written("1000000"), assumed_thd: written(`"30"`) },
  ]
  cards = [
    CardEntry { url: "http://127.0.0.1:2", request_limit: 5, window_seconds: 86_400.0, racks: [] },
    CardEntry { url: "http://127.0.0.1:1", request_limit: 5, window_seconds: 0.1, racks },
  ]

  with_inventory(cards, () => {
    // The card with no racks isn't waited for.
    run = scenarios.start_command("racks.json")
    expect run.wait_for_exit(1s) == 3 and run.stderr() == ""
    expect run.stdout() == """
      RANK  RACK     STATUS      LOAD      RATING  NEUTRAL  WORST  FUNDAMENTAL  L1  L2  L3
         -  Row A 1  INCOMPLETE     -        0.01        -      -            -   -   -   -  not sent, because the connection failed: connection refused
         -  A02      INCOMPLETE     -       12.50        -      -            -   -   -   -  not asked, because the card couldn't be reached
         -  A03      INCOMPLETE     -  1000000.00        -      -            -   -   -   -  not asked, because the card couldn't be reached

      3 racks: 0 over, 0 suspect, 0 ok, 3 incomplete.
      Currents are RMS amps, and angles are the fundamental's. WORST is the most that NEUTRAL could be.

      """
  })
}

// ## Checking the options

test "a bad --assume-thd is refused before any card is asked, even if no rack would use it" {
  percent = each("500.1", "12.34", "-1", "-0.04", "nan", "50%", "1e99")
  with_inventory([fake_card("east", ["no-harmonics"]).assuming("no-harmonics", "20")], () => {
    run = run_command("--assume-thd {percent} racks.json")
    expect run.stderr.contains("--assume-thd")
    expect run.exit_code == 2 and run.stdout == "" and Peers.requests == 0
  })
}

test "a bad --recheck is refused before any card is asked" {
  seconds = each("601", "1.5", "5.0", "-1", "5s", "x", "99999999999999999999")
  with_inventory([fake_card("east", ["balanced"])], () => {
    run = run_command("--recheck {seconds} racks.json")
    expect run.stderr.contains("--recheck")
    expect run.exit_code == 2 and run.stdout == "" and Peers.requests == 0
  })
}
