# Notes

## Rules that must always hold
1. Two notices are never on one screen at the same time.
2. A notice is never shown for less than its reading time.
3. A showing counts for my crew only if it's wholly within our stay at that screen, and in our language.
4. Every required showing is either in the rotation or reported as unplaced.
5. A showing that a display has been given is never moved or taken back.
6. A notice stays on for my crew until every one of us has acknowledged it, even if the clock has been wrong.
7. Apart from the admin, only supervisors post notices and only planners record stays, by hand or through a pattern. A display acts only for its own screen.
8. Apart from the admin, only planners can see my badge's number.
9. When my crew is alone at a screen, time that could have shown us a new notice never goes to a routine or important one that we've already had.
10. Every coming stay that my pattern calls for within 14 days is on record exactly once, or is listed with the reason why not.
11. Changing or deleting a pattern never alters a stay that has begun, or one that it didn't make.
12. A stay that I've cancelled never comes back by itself.
13. Correcting my notice never loses an acknowledgement, or a crew's chance to read it.
14. A correction never changes what's reported of a stay that's over.
15. My crew isn't passed over, stay after stay, for crews that have had their equally important notices more recently.
16. If nothing changes and the display keeps fetching, a critical notice that's forecast for my stay is shown in it.
17. Who joins or leaves my crew after a notice has ended or been withdrawn never changes whether we count as having acknowledged it.
18. No plan leaves the screen idle while another crew's stay keeps my crew waiting more than five minutes for a notice that's due, unless we've just had it.
19. An extra showing for another crew never costs my crew a required one, in the plan that it's added to.

## Other rules
README.md explains the words, and has the rules that aren't here.

### Planning
- A notice is *new* to a crew until a display, at any screen, has been handed a showing that counts for that crew in a recorded stay. So removing that stay makes it new again. A forecast also counts what it plans for earlier stays at its own screen, but not what's only forecast at others.
- Among new notices, and among those that a crew has had, important goes before routine.
- A crew's wait for its turn is counted from the start of the last stay on record in which it had the notice, and never having had it counts as longest. It goes first however many others would fit in its place or share a showing.
- A required showing goes in the first room from its due time on. It comes sooner only where that fits more in, and is then spread over the part of the stay that has room.
- Nothing new is planned in the next 3 seconds. A screen with nothing required or due is idle.
- A stay gets an extra showing even if it has its required number, but not if another that counts comes first. One serves all of its due times that have passed. It counts like any other and ends with the requirement, but `/unplaced` never lists one.
- Among extra showings that are due and fit, the more important goes first, and then the one that's been due longest. One that isn't due yet holds no other back.
- A stay waits for an extra showing that another crew is about to get, if that meets its due time. Where several compete for the time, it may get one of its own as well.

### Forecasts
- Rule 16 promises one showing of a critical notice. Its time, its repeats and other notices can still move.
- These are the changes that can upset it, for the stays that they affect and for those at that screen that overlap or follow them. A restart isn't one, and nor is anything that's done to routine or important notices.
  - A critical notice is posted, translated, withdrawn or given another reading time, or a swipe or a worker's move changes whether a crew needs it.
  - A stay is added or removed, by hand or by a pattern. One that comes within the forecast's 24 hours counts as added then.
  - A crew is sent a critical notice at another screen, or a stay in which it had one is added or removed.
  - The display goes more than 57 seconds without a fetch, or the server's clock jumps.
- After a change, the forecast is firm again from the display's next fetch. A preview before then may count on time that will have passed.
- While nothing changes, a critical notice that a fetch's plan left out of a stay is added later only if it fits between the other critical ones as they stand, since that would change whose turn it is in later stays.

### Notices and acknowledgements
- A notice's start is never earlier than its posting. To change anything but its translations, texts and reading times, withdraw it and post another. Notices and showings are never removed.
- Reading a notice and the forecast go by a correction at once. A showing that was handed out before it, or whose fetch was under way, keeps its text and still counts. A stay is reported by the reading time that was in force as it ended, even if it's recorded later.
- A withdrawal or a crew's last acknowledgement ends the requirement in stays that aren't over, and earlier shortfalls stay in the report. A withdrawn notice isn't listed as missed.
- While a notice is on or waiting, a crew has acknowledged it just when it has workers and all of its present workers have. So a worker who joins brings back the crew's notices, and a crew with no workers is always shown them.
- Once a notice has ended, a swipe completes a crew's acknowledgement just when the crew had workers at the end and all of those have now acknowledged, even from another crew. It never undoes one, and a move in the second that the notice ends is after its end. The counts in `/notices/:id/reach` go by the present workers.
- An acknowledgement belongs to the worker's id and not the badge. It's taken at any display, once the notice has started and unless it's withdrawn, even if the worker wasn't shown it.
- A display's count of unknown badges starts afresh when the server restarts.

### Crews, stays and patterns
- Ids and language tags are 1 to 64 of a-z, 0-9, - and _. Languages match exactly, so "zh" isn't "zh-hans". Record a mixed crew as one crew for each language.
- A crew's stays at one screen can't overlap, but it may be near two screens at once. Past stays can be added or removed, and the reports follow.
- A pattern's time that occurs twice means the first, and one that's jumped over means the moment of the jump.
- A pattern's entries may not overlap across the cycle's end, even if `last_day` or a day off would keep them apart. A day off may be repeated, or be outside the pattern's dates.
- Saving a pattern records its own stays at once, ahead of any that other patterns are waiting for, and those that it already had keep their ids. Other stays are made within a minute of coming due or losing their obstacle, and a skipped one stays in `/skipped` until then. Among those due together, the earlier start goes first, and then the lower pattern id.
- A pattern's stays are known by its id, even if that id is deleted and saved again. One that has begun still names a pattern that has been deleted.
- A cancellation belongs to one pattern, and ends when that pattern is deleted or is saved without the stay. So the stay is made again if another of the crew's patterns calls for it, or if this one later does.

### A clock that's set back
- It's believed after about 2 seconds. For the notices that are then on, workers who joined or left in the repeated time count as having done so at that moment, even if the clock later jumps forward again. A crew's acknowledgement doesn't free the repeated time.
- A withdrawal, a translation or a correction stays in force, but once a stay in the repeated time is over, `/unplaced` treats each as having come too late for it. A notice that was posted meanwhile waits for its start.
- Showings that were handed out are sent again at their times. One that starts two minutes or more after a correction gets the corrected text, if it's long enough for it.
- Whether a stay has begun goes by the present clock. Stays that a pattern made while the clock ran fast remain, however far ahead, until it's deleted or saved without them. If that's done while the clock runs fast, those that had begun by that clock remain too.
