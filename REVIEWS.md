# Reviews

## 2027-01-07, of 7d824ec

I ran the built program against cards on real sockets, and found two bugs.

### Bugs, worst first

**1. A frozen card behind a proxy reads more requests than its limit.**
- Input: one card with three racks, `request_limit` 1 and `window_seconds` 1. Its URL is a reverse
  proxy, which forwards each request once, and answers 504 if the card is silent for 5 s. The card
  is Python's `http.server`, stopped by SIGSTOP before the survey and continued after 28 s.
- Right answer: it reads at most one request in any second. NOTES.md's rule 1 says so, "even if it
  freezes and then reads all that's waiting". README.md expects proxies, and "Limits" doesn't list
  this case. NOTES.md also has a 5xx or a dropped connection tried again, but rule 1 must always
  hold.
- What it did: the card read five requests within 2 ms of waking, three for A01 and two for A02.
  With a proxy that waits 15 s it read two at once, whether the proxy answered 504 or just hung up.
  With one that waits 60 s, longer than the survey does, the limit was kept.

**2. A room with one card for each rack takes minutes, where seconds would do.**
- Input: N cards, each at its own address, with one rack and a limit that never binds. All answer at
  once with three phases. No options.
- Right answer: about as long as the same racks take on a few cards, since the requests are the
  same. SPEC.md gives each rack its own card, and the harmonics ticket's room has 12,000 racks.
- What it did: the reports were complete, but the time grew with the square of N, and nearly all of
  it was the survey's own CPU time. Each figure is from one run.

  | Racks | One card each | On 50 cards |
  |-|-|-|
  | 3,000 | 1.2 s | |
  | 6,000 | 4.9 s | |
  | 12,000 | 24 s | 1.9 s |
  | 30,000 | 182 s | 4.8 s |

  It needs no server to repeat: 12,000 cards that all refuse connections took 29 s, with a window of
  0.1 s.

### Known gaps that could hurt a user, for the owner to decide

README.md or NOTES.md gives each of these, and I saw each.
1. **A recheck waits for cards that it won't ask.** A card that answered once with 503,
   `X-RateLimit-Limit: 0` and `Retry-After: 1`, as a restarting one might, was never asked again
   under `--recheck 3`. Nor was one that sent `Retry-After: 301`, under `--recheck 310`, or one that
   missed its first request, under `--recheck 60`. Each run waited in full, and said
   `Recheck: 0 of 2 completed.` These are NOTES.md's open questions.
2. **One failing card can still hold up the whole report.** With a 1 s window, a card with eight
   racks that dropped every connection took 49 s under `--recheck 0`, which at a 60 s window would
   be 49 minutes. A card whose bodies stall took 90 s for each rack. Nothing is printed meanwhile,
   and Ctrl-C, even in a recheck's wait, loses every reading.
3. **A NaN among the harmonics hides an overload.** 90 A on one phase of a 30 A rack, with
   `"thd_percent": NaN`, is INCOMPLETE and not OVER. The last ticket settled this.
4. **`Retry-After: 1, 2.5` is taken as 1 s,** so the card is asked early. An earlier ticket settled
   this.

### What else I tried, and found right

- 20,000 random racks with lists, THDs, missing phases, ties and a recheck, against my own model.
  Every STATUS, LOAD, NEUTRAL and WORST agreed, and so did the order and which racks were asked
  twice.
- Rechecks of a card that restarts before or during its racks, that gives different phases each
  time, or that's still busy or paused.
- About 70 odd answers: extreme numbers, all 62 orders at 1,000,000 A, deep nesting, HTTP/1.0,
  chunks, 1xx, bad framing, and huge headers and bodies.
- Odd rack names and URLs, bad and old TLS, 5,000 cards by host name, and 256 open files.
- Odd values for both options, and an inventory that's cut short, doubled, piped or linked. A full
  disk gives exit 4.

## 2027-01-07, second review, of d8e070c

I looked where the review above didn't, with the built program on real sockets, and found no new
bug. The code hasn't changed since, so its two bugs are still open. I didn't repeat them.

### More known gaps that could hurt a user, for the owner to decide

Each follows from README.md or NOTES.md, and I saw each.
1. **A list that disagrees with its THD passes a rack, with no note.** Take a balanced 20 A rack,
   rated 30 A, whose phases each give `"thd_percent": 60`. That alone is SUSPECT, with a WORST of
   36 A. Add `"harmonics": []`, as a card might that has no spectrum to give, and it's `ok` with a
   WORST of 0.00 and exit 0, even under `--assume-thd 60`. A list of just 1 A of order 5 is `ok` too.
   The last ticket settled that a good list wins over a bad THD, but here both are readable.
2. **An idle phase with no angle hides an overload.** With 90 A on L1 of a 30 A rack, and
   `{"amps": 0, "degrees": null}` on the others, the rack is INCOMPLETE and not OVER. No angle could
   change that sum.
3. **Running the survey again can break a card's limit.** A frozen card with a limit of 1 a second,
   and no proxy, was surveyed twice, one run after the other. On waking it read both runs' requests
   within 1 ms. A card that had sent a limit of 0 and `Retry-After: 600` was asked again 1 s later by
   the next run. A rerun is the natural thing to try for both, since a recheck asks neither.
4. **A card gets twice its limit, with no warning,** if it's listed as both `localhost` and
   `127.0.0.1`, or if two surveys run at once.
5. **A limit of 0 is missed in a response that's malformed or cut short.** A 503 with
   `X-RateLimit-Limit: 0`, whose headers then broke off or had a bad Content-Length, was followed by
   five more requests for the card's two racks.
6. **Long windows make long, silent waits, however high the limit.** One rack on a healthy card
   that allows 1,000 requests in 20 s took 20 s, so an hourly limit would take an hour. Each 404
   costs another window: eight racks that the card didn't know took 16 s, at 1,000 in 2 s.

### What else I tried, and found right

- 40 cards with limits from 1 to 2,147,483,647, including 63 to 65, that turned busy, paused, dropped
  and broke off at random, with a recheck. None of 22,724 requests was early or over a limit.
- 10,000 readings and 5,000 THDs exactly halfway between two steps, and angles from -5e-324 to 1e308.
- About 100 odd responses: encodings, 203, 204, 304, folded headers, trailers, bad framing under five
  statuses, and each format of date in a Retry-After. No row's reason named a setting.
- Bodies that drip or stall late, endless 102s, a reset straight after the answer, and the survey
  itself suspended for 33 s with requests under way.
- 600 https cards, cards that want a client certificate, and good cards listed after 120 stalled
  handshakes or 300 frozen cards. The good cards were all read. With only 128 open files allowed,
  no https card is read, and the rows wrongly suggest that TLS is turned off. 256 is enough.
- 60,000 racks on one card, all rechecked, and 12,000 racks with all 62 orders. 128 cards that each
  sent an overlong body at once took 2.2 GB of memory, but the report was right.
- URLs with a path, a query or IPv6, proxy variables, inventories in other encodings and number
  forms, and an output that's closed, or non-blocking and slow.

I didn't try a slow or dead name server, since that can't be set up on the loopback address here.
