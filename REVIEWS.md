# Reviews

## 2027-01-07, of 7d824ec

I ran the built program against cards on real sockets, and found two bugs.

### Bugs, worst first

**1. A frozen card behind a proxy reads more requests than its limit.**
- Input: one card with three racks, `request_limit` 1 and `window_seconds` 1. Its URL is a reverse
  proxy, which forwards each request once, and answers 504 if the card is silent for 5 s. The card
  is Python's `http.server`, stopped by SIGSTOP before the survey and continued after 28 s.
- Right answer: it reads at most one request in any second. NOTES.md's rule 1 says so, "even if it
  freezes and then reads all that's waiting". README.md expects proxies, and "Limits" doesn't list
  this case. NOTES.md also has a 5xx or a dropped connection tried again, but rule 1 must always
  hold.
- What it did: the card read five requests within 2 ms of waking, three for A01 and two for A02.
  With a proxy that waits 15 s it read two at once, whether the proxy answered 504 or just hung up.
  With one that waits 60 s, longer than the survey does, the limit was kept.

**2. A room with one card for each rack takes minutes, where seconds would do.**
- Input: N cards, each at its own address, with one rack and a limit that never binds. All answer at
  once with three phases. No options.
- Right answer: about as long as the same racks take on a few cards, since the requests are the
  same. SPEC.md gives each rack its own card, and the harmonics ticket's room has 12,000 racks.
- What it did: the reports were complete, but the time grew with the square of N, and nearly all of
  it was the survey's own CPU time. Each figure is from one run.

  | Racks | One card each | On 50 cards |
  |-|-|-|
  | 3,000 | 1.2 s | |
  | 6,000 | 4.9 s | |
  | 12,000 | 24 s | 1.9 s |
  | 30,000 | 182 s | 4.8 s |

  It needs no server to repeat: 12,000 cards that all refuse connections took 29 s, with a window of
  0.1 s.

### Known gaps that could hurt a user, for the owner to decide

README.md or NOTES.md gives each of these, and I saw each.
1. **A recheck waits for cards that it won't ask.** A card that answered once with 503,
   `X-RateLimit-Limit: 0` and `Retry-After: 1`, as a restarting one might, was never asked again
   under `--recheck 3`. Nor was one that sent `Retry-After: 301`, under `--recheck 310`, or one that
   missed its first request, under `--recheck 60`. Each run waited in full, and said
   `Recheck: 0 of 2 completed.` These are NOTES.md's open questions.
2. **One failing card can still hold up the whole report.** With a 1 s window, a card with eight
   racks that dropped every connection took 49 s under `--recheck 0`, which at a 60 s window would
   be 49 minutes. A card whose bodies stall took 90 s for each rack. Nothing is printed meanwhile,
   and Ctrl-C, even in a recheck's wait, loses every reading.
3. **A NaN among the harmonics hides an overload.** 90 A on one phase of a 30 A rack, with
   `"thd_percent": NaN`, is INCOMPLETE and not OVER. The last ticket settled this.
4. **`Retry-After: 1, 2.5` is taken as 1 s,** so the card is asked early. An earlier ticket settled
   this.

### What else I tried, and found right

- 20,000 random racks with lists, THDs, missing phases, ties and a recheck, against my own model.
  Every STATUS, LOAD, NEUTRAL and WORST agreed, and so did the order and which racks were asked
  twice.
- Rechecks of a card that restarts before or during its racks, that gives different phases each
  time, or that's still busy or paused.
- About 70 odd answers: extreme numbers, all 62 orders at 1,000,000 A, deep nesting, HTTP/1.0,
  chunks, 1xx, bad framing, and huge headers and bodies.
- Odd rack names and URLs, bad and old TLS, 5,000 cards by host name, and 256 open files.
- Odd values for both options, and an inventory that's cut short, doubled, piped or linked. A full
  disk gives exit 4.
