# Notes

## Open questions
None.

## Rules that must always hold
1. No card reads more requests in a window than its own limit, which is lower while it's busy. That
   holds across a recheck, and even if the card freezes and then reads all that's waiting, so one
   that has stopped answering gets no further request. README.md's "Limits" gives the cards and
   proxies that the survey can't keep this for.
2. Each request goes to the site made from its own card's listed URL.
3. Neither NEUTRAL nor WORST is larger than the sum of L1 to L3 as shown. FUNDAMENTAL is no larger
   than the sum of the three fundamentals.
4. Every angle is at least 0° and less than 360°.
5. A rack that lacks any phase reading is reported as incomplete, and never given a neutral value. A
   phase that has current but no angle is no reading.
6. A rack is marked as over exactly when its NEUTRAL exceeds its rating. It's never `ok` if the
   harmonics given or assumed could put its neutral over its rating, or are unreadable. A full list
   is taken at its word.
7. Harmonics never make NEUTRAL less than FUNDAMENTAL, or a complete rack incomplete. A THD beside a
   list never lowers NEUTRAL or WORST.
8. Every rack of the inventory is in the report once, in the order that README.md gives. One that
   was never asked for is listed as incomplete.
9. Giving up on a card changes no other card's rows, and loses no reading already taken.
10. A row's phases all come from one answer of its card. A recheck never changes a complete rack's
    reading, and never loses a phase from a row.

## Other rules

### The inventory and the options
- An inventory is refused if it has no racks, an unknown key, two racks of one name, or two cards
  with the same host and port. A window is at most 24 hours. A rating is above 0 A and at most
  1,000,000 A, in hundredths.
- It's also refused if a rack's name is blank, has a slash, or can't be asked for because a server
  might decode it as another path, as with `.`, `..`, `%2e%2e`, `..;1` and `%00`. Names such as
  `50%`, `a;b`, `...` and `%2f` are allowed.
- A null `assumed_thd_percent` counts as absent. It may be in quotes, as a rating may.
- `--recheck`'s SECONDS can't have a decimal point, even as `5.0`.

### A card's answer
- An answer with a NaN, or with a key twice in one object, counts as not JSON.
- A phase counts as missing unless it has a magnitude from 0 to 1,000,000 A and a finite angle. The
  card isn't asked again for it, except in a recheck.
- To need no angle, `amps` has to be 0 as written, so 0.004 isn't. A phase of 0 A needs none even if
  it lists harmonics, which have angles of their own.
- An order may be written as `3.0`. A list is unreadable if any entry is, including a null one.
- A card's THD has to be from 0 to 500 before it's rounded, half up. So 500.04 and -0.04 are
  unreadable. So is one in quotes.

### Limits and pauses
- Each window is taken to be 2% longer than the inventory says, in case a card's clock runs slow.
- An announced limit never raises the inventory's. A 200 that announces none restores it.
- Any other status that announces none allows one request in a window. That limit of one, whatever
  caused it, lasts until the card's next response says otherwise.
- Each part of a limit between commas counts as its own header, so `5, 3` means 3, and `5, x` and
  `5,` mean 1.
- A date in a Retry-After is measured from the response's Date, so a card's clock may be wrong. With
  no readable Date, it's measured by the survey's clock.

### Failures
- An attempt has 30 s in all, of which connecting may take 5 s, and a TLS handshake another 10 s. A
  body that hasn't ended by then counts as broken off.
- The 3 s after which a failure means a frozen card include connecting, but no wait for the card's
  limit or for one of the 128 connections. A 5xx is timed by its response's first byte, however slow
  its body is.
- A dropped TLS handshake, and headers that break off or are malformed, count as a dropped
  connection. A body that breaks off doesn't.
- An attempt fails to connect if it's refused, has no route, times out, or meets an unknown host or
  a bad certificate. A TLS handshake that the card soon drops or rejects isn't such a failure, and
  affects only its own rack.
- An https card needs a certificate that the machine trusts, or that `SSL_CERT_FILE` names. Its
  answer counts as broken off if it gives no length and closes without ending TLS properly.

### The report
- Readings and phasor sums are rounded to the nearest 0.01 A, and a sum of 0 A has the angle 0°.
  Each RSS, and each current from a THD, is rounded up to 0.01 A before it's used, even to decide
  whether a list is short.
- LOAD, and WORST's share of the rating, are rounded up to 0.1%. Ties keep the inventory's order,
  even between suspects whose LOADs differ, and for a rack that a recheck completed.
- The phases of an incomplete rack are shown with their harmonics too, given or assumed, but its row
  doesn't say where they came from.
- When a card stops answering or can't be reached, that rack keeps its last reason, such as
  `no response in time`. The later ones say at once `not asked, because the card stopped answering`
  or `not asked, because the card couldn't be reached`.
- A row's reason names no setting of the HTTP library. A connection that times out says
  `not sent, because the connection timed out`, and a redirect whose body stalls says
  `the card's answer broke off`.
- The numbers in the summary and the `Recheck:` line have no commas.
