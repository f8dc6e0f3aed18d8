# Notes

## Rules that must always hold
1. Two notices are never on one screen at the same time.
2. A notice is never shown for less than its reading time.
3. A showing counts for my crew only if it's wholly within our stay at that screen, and in our language.
4. Every required showing is either in the rotation or reported as unplaced.
5. A showing that a display has been given is never moved or taken back.
6. A notice stays on for my crew until every one of us has acknowledged it, even if the clock has been wrong.
7. Apart from the admin, only supervisors post notices and only planners record stays, by hand or through a pattern. A display acts only for its own screen.
8. Apart from the admin, only planners can see my badge's number.
9. When my crew is alone at a screen, time that could have shown us a new notice never goes to a routine or important one that we've already had.
10. Every coming stay that my pattern calls for within 14 days is on record exactly once, or is listed with the reason why not.
11. Changing or deleting a pattern never alters a stay that has begun, or one that it didn't make.
12. A stay that I've cancelled never comes back by itself.
13. Correcting my notice never loses an acknowledgement, or a crew's chance to read it.
14. A correction never changes what's reported of a stay that's over.
15. My crew isn't passed over, stay after stay, for crews that have had their equally important notices more recently.
16. If nothing changes and the display keeps fetching, a critical notice that's forecast for my stay is shown in it. README.md says what counts as a change.
17. Who joins or leaves my crew after a notice has ended never changes whether we count as having acknowledged it.
18. No plan leaves the screen idle while another crew's stay keeps my crew waiting more than five minutes for a notice that's due, unless we've just had it.
19. An extra showing for another crew never costs my crew a required one, in the plan that it's added to.

## Other rules
- A crew has one language. Record a mixed crew as one crew for each language.
- A notice is required in every stay of its audience while it's on, at every screen: once if it's routine, twice if it's important and three times if it's critical. A screen with nothing required or due is idle.
- A chance to read is one finished showing that counts for the crew, and that a display really fetched.
- A notice is *new* to a crew until a display, at any screen, has been given a showing that counts for that crew in a recorded stay. So removing that stay makes it new again. A forecast also counts what it plans for earlier stays at its own screen, but not what's only forecast at others.
- When not everything fits, the service prefers plans that give a stay one showing of each critical notice, then of each new notice, and then of each other one. In those last two groups, important goes before routine. Repeats come after all of these.
- Among notices of the same rank, the one that its crew has gone longest without goes first, however many others would fit in its place or share a showing. That's counted from the start of the last stay on record in which the crew had it, and never having had it counts as longest.
- While nothing changes, a critical notice that a fetch's plan left out of a stay is added to it later only if it fits between the other critical ones as they stand, since that would change whose turn it is in later stays.
- A notice's required showings are due at equal shares of the time that it's on in a stay, and each goes in the first room from then on. It comes sooner only where that fits more in, and is then spread over the part of the stay that has room.
- Crews that share a language and a screen can share a showing.
- Among extra showings that are due and fit, the more important goes first, and then the one that's been due longest. One that isn't due yet holds no other back.
- A stay waits for an extra showing that another crew is about to get, if that meets its due time. Where several compete for the time, it may get one of its own as well.
- One extra showing serves all of a stay's due times that have passed, so a display that comes back on makes up for them just once.
- Nothing new is planned in the next 3 seconds. A withdrawal or an acknowledgement doesn't recall the minute of showings that a display already has.
- A notice's start is never earlier than its posting. It can gain translations, and a version's text and reading time can be corrected. To change anything else, withdraw it and post another.
- A showing that a display was given before a correction keeps its times and its text, and still counts. So does one whose fetch was under way.
- Such a showing can start two minutes or more after the correction only if the clock was set back. It then keeps its times (rule 5), and gets the corrected text only if it's long enough for it (rule 2).
- A stay is reported by the reading time that was in force as it ended, even if it's recorded later.
- A withdrawal or a crew's last acknowledgement ends the requirement in stays that aren't over. Earlier shortfalls stay in the report. A withdrawn notice isn't listed as missed.
- While a notice is on or waiting by the present clock, a crew has acknowledged it just when it has workers and all of its present workers have, whatever the clock did earlier. So a worker who joins brings back the crew's notices until they acknowledge too, and a crew with no workers on record is always shown them.
- Once a notice has been withdrawn, too, workers who join or leave don't change whether their crew has acknowledged it.
- A late swipe completes a crew's acknowledgement just when the crew had workers as the notice ended, and all of those have now acknowledged, even from another crew. It never undoes one. A move in the second that the notice ends is after its end.
- An acknowledgement belongs to the worker's id and not the badge, even if that id is removed and saved again. It's taken at any display, once the notice has started and unless it's withdrawn, even if the worker wasn't shown it.
- A withdrawal, a translation or a correction stays in force if the clock is set back. Once a stay in the repeated time is over, though, `/unplaced` treats each as having come too late for it.
- If the clock is set back, a crew's acknowledgement doesn't free the time that's repeated. A notice that was posted meanwhile waits for its start, and showings that were handed out are sent again at their times.
- A clock that's set back is believed after about 2 seconds. For the notices that are then on, workers who joined or left in the repeated time count as having done so at that moment, even if the clock later jumps forward again.
- To protect rule 8, a display's key may try 500 unknown badges and then 10 a minute, which slows guessing but can't stop it. The count starts afresh when the server restarts.
- A crew's stays at one screen can't overlap, but it may be near two screens at once. Past stays can be added or removed, and the reports follow.
- Saving a pattern records its own stays at once, ahead of any that other patterns are about to get. So if a replacement frees time and also takes it, another pattern's skipped stay goes on waiting.
- A skipped stay whose obstacle has gone stays in `/skipped`, with a reason that it had, for the few seconds until it's made.
- A cancellation belongs to one pattern. If two of a crew's patterns call for the same stay and the recorded one is cancelled, the other's is made, and has to be cancelled too.
- A cancellation ends when its pattern is deleted, or is saved without that stay. If the pattern later calls for the stay again, it's made.
- A pattern's stays are known by its id, even if that id is deleted and saved again. One that has begun still names a pattern that has been deleted.
- Whether a stay has begun goes by the present clock. Stays that were made while the clock ran fast remain, however far ahead they are, until their pattern is deleted or is saved without them. If that's done while the clock runs fast, the stays that had begun by that clock remain too.
- A pattern's entries may not overlap across the cycle's end even if `last_day` or a day off would keep them apart. A day off may be repeated, or be outside the pattern's dates.
- A crew's language can't change once it has a stay. Screens, crews, notices and showings are never removed.
- Ids and language tags are 1 to 64 of a-z, 0-9, - and _. Languages match exactly, so "zh" isn't "zh-hans".
- Quotas: a stay lasts at most 24 hours, a batch has 200 stays, a screen 300 stays a day (UTC), and a crew 500 workers. At most 200 notices are on or waiting, each with up to 200 crews and 20 versions, of 8,000 bytes and 600 seconds. `/unplaced` covers up to 8 days at once, and no further than 24 hours ahead.
