# Notes

## Open questions
None.

## Rules that must always hold
1. No card reads more requests in a window than its own limit, which is lower while it's busy. That
   holds even if it freezes and then reads all that's waiting, and across a recheck. README.md's
   "Limits" gives the cards and proxies that the survey can't keep this for.
2. Neither NEUTRAL nor WORST is larger than the sum of L1 to L3 as shown. FUNDAMENTAL is no larger
   than the sum of the three fundamentals.
3. Every angle is at least 0° and less than 360°.
4. A rack that lacks any phase reading is reported as incomplete, and never given a neutral value.
5. A rack is marked as over exactly when its NEUTRAL exceeds its rating.
6. Every rack of the inventory is in the report once: those that are over, then suspect, ok and
   incomplete. Suspects go by WORST's share of the rating, with `?` first, and the others by LOAD.
7. Giving up on a card changes no other card's rows, and loses no reading already taken. Each rack
   that was never asked is listed once, as incomplete.
8. A rack is never `ok` if the harmonics given or assumed could put its neutral over its rating, or
   are unreadable. A list that's within 0.20 A of the THD beside it is taken to be full.
9. Harmonics never make NEUTRAL less than FUNDAMENTAL, or a complete rack incomplete.
10. A recheck never changes a complete rack's reading, and never loses a phase from a row.
11. A row's phases all come from one answer of its card.
12. Once a card counts as having stopped answering, it gets no further request, even in a recheck.
13. A THD beside a list never lowers a rack's NEUTRAL or WORST.
14. A rack is incomplete if any phase has current but no angle.
15. Each request goes to the site made from its own card's listed URL.

## Other rules
- Readings and phasor sums are rounded to the nearest 0.01 A, and a sum of 0 A has the angle 0°.
  Each RSS, and each current from a THD, is rounded up to 0.01 A before it's used.
- A NEUTRAL that equals its rating isn't over, and a WORST that equals it isn't suspect.
- LOAD, and WORST's share of the rating, are rounded up to 0.1%. Ties keep the inventory's order,
  even between suspects whose LOADs differ, and for a rack that a recheck completed.
- A phase counts as missing unless it has a magnitude from 0 to 1,000,000 A and a finite angle. The
  card isn't asked again for it, except in a recheck.
- An angle may be absent or null only where `amps` is exactly 0 as written, so not for 0.004. A
  phase of 0 A may leave it out even if it lists harmonics, which have angles of their own.
- An empty list of harmonics is readable, and means 0 A. An order may be written as `3.0`. A list is
  unreadable if any entry is, including a null one.
- A card's THD has to be from 0 to 500 before it's rounded, half up. So 500.04 and -0.04 are
  unreadable. So is one in quotes.
- A good list wins over a bad THD on the same phase, and is never short. Whether a list is short is
  decided after its RSS and its THD's current have both been rounded up.
- An answer with a NaN, or with a key twice in one object, counts as not JSON.
- A null `assumed_thd_percent` counts as absent. It may be in quotes, as a rating may.
- The phases of an incomplete rack are shown with their harmonics too, given or assumed, but its row
  doesn't say where they came from.
- A rack gets up to three attempts. It's tried again after a failed or dropped connection, a 408,
  429 or 5xx, or a 200 whose body breaks off, is too large or isn't JSON, unless the card has
  stopped answering. If none gives a reading, its row is incomplete and says why.
- `--recheck SECONDS` waits that long after the last card has been polled, and then gives each
  incomplete rack up to three new attempts. With no incomplete rack, it doesn't wait. SECONDS
  can't have a decimal point, even as `5.0`.
- A recheck changes a row only if one answer gives all three phases. Any other rack keeps its first
  phases or reason, even if the recheck read more phases, or failed in another way.
- A card's limit, its recent requests and its Retry-After carry over into a recheck, so its racks
  may be asked for later than SECONDS.
- The `Recheck:` line counts every rack that was incomplete at first, whether or not its card could
  be asked again. Neither its numbers nor the summary's have commas.
- An attempt has 30 s in all, of which connecting may take 5 s, and a TLS handshake another 10 s. A
  body that hasn't ended by then counts as broken off.
- A card has stopped answering if it was sent a request, and hasn't given a response's headers in
  that time. That rack says `no response in time`. So has one that gives a 504, or any other 5xx or
  a dropped connection 3 s or more into an attempt, and that rack keeps its reason. The later ones
  say `not asked, because the card stopped answering`.
- Those 3 s include connecting, but no wait for a turn or for one of the 128 connections. A 5xx is
  timed by its response's first byte, however slow its body is. A dropped TLS handshake, and headers
  that break off or are malformed, count as a dropped connection. A body that breaks off doesn't.
- A card is given up on when all three of a rack's attempts fail to connect: refused, no route,
  timed out, an unknown host or a bad certificate. That rack keeps its last reason, and the later
  ones say at once `not asked, because the card couldn't be reached`. Any other failure of three
  attempts affects only its own rack, even a TLS handshake that the card soon drops or rejects.
  A recheck tries such a card afresh, and gives up on it by the same rule.
- A row's reason names no setting of the HTTP library. A connection that times out says
  `not sent, because the connection timed out`, and a redirect whose body stalls says
  `the card's answer broke off`.
- A redirect isn't followed, since the second request would go around the limiter.
- A card has one request under way at a time, and the survey has at most 128. Each window is taken
  to be 2% longer than the inventory says, in case a card's clock runs slow.
- An announced limit never raises the inventory's. A 200 that announces none restores it.
- If a response has several limits or Retry-Afters, the lowest limit and the longest pause count.
- Each part of a limit between commas counts as its own header, so `5, 3` means 3, and `5, x` and
  `5,` mean 1. In a Retry-After that isn't a date, each part that's a whole number counts.
- A card gets one request per window after a 429, a failed or dropped connection, an unreadable
  limit, or any other status but 200 that announces no limit. That lasts until its next response
  says otherwise.
- A Retry-After that can't be read is ignored.
- A date in a Retry-After is measured from the response's Date, so a card's clock may be wrong. With
  no readable Date, it's measured by the survey's clock.
- A card that announces a limit of 0, or a Retry-After of over five minutes, isn't asked again, even
  in a recheck, and its unread racks are incomplete. The same goes for a redirect whose body breaks
  off, and for headers that are too large, since the survey isn't shown those headers, which may
  have said either.
- An https card needs a certificate that the machine trusts, or that `SSL_CERT_FILE` names. Its
  answer counts as broken off if it gives no length and closes without ending TLS properly.
- An inventory is refused if it has no racks, an unknown key, two racks of one name, or two cards
  with the same host and port. A window is at most 24 hours. A rating is above 0 A and at most
  1,000,000 A, in hundredths.
- It's also refused if a rack's name is blank, has a slash, or can't be asked for because a server
  might decode it as another path, as with `.`, `..`, `%2e%2e`, `..;1` and `%00`. Names such as
  `50%`, `a;b`, `...` and `%2f` are allowed.
