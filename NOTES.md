# Notes

## Open questions about the spec
- **Can a crew have several languages?** The spec says "their language", so a crew has one. Record a mixed crew as one crew for each language.
- **How often is an important notice repeated?** The spec gives no number. In each stay, a routine notice is required once, an important one twice and a critical one three times.
- **Whose acknowledgement frees the screen?** A crew stops needing a notice only when all of its workers have acknowledged it.
- **What counts as a chance to read?** One finished showing that counts for the crew, and that a display really fetched. The service can't tell whether the display then played it, so one that fails just after a fetch still counts as having shown that minute. The alternative is for displays to confirm each showing.
- **Should a notice that a crew has never seen outrank a more important one that it has?** Today importance wins in every stay, so on a full screen a routine notice may never be shown. It's listed in `/missed`.
- **Are workers' ids ever reused?** Today a new hire who is given a leaver's id inherits their acknowledgements. The alternative is to forget those on removal, so a worker who was removed by mistake would swipe again.
- **Can the server's clock be badly wrong?** Times are saved as it gives them, which leaves the effects that are listed below for a clock that's set back. One breaks rule 6: a worker who joins while the clock is past a notice's end isn't shown it once the clock is corrected. Mending that takes a stored record of when each crew last changed.
- **How many unknown badges may a display try?** The spec is silent. To protect rule 8, it's 500 and then 10 a minute, which slows guessing but can't stop it.
- **Should a display's fetches be limited too?** They aren't. On a screen at every quota, each takes half a second, and 100 at once from one key took nearly 3 GB.

## Rules that must always hold
1. Two notices are never on one screen at the same time.
2. A notice is never shown for less than its reading time.
3. A showing counts for my crew only if it's wholly within our stay at that screen, and in our language.
4. Every required showing is either in the rotation or reported as unplaced.
5. A showing that a display has been given is never moved or taken back.
6. A notice stays on for my crew until every one of us has acknowledged it.
7. Apart from the admin, only supervisors post notices and only planners record stays. A display acts only for its own screen.
8. Apart from the admin, only planners can see my badge's number.

## Other rules
- A notice is required in every stay of its audience while it's on, at every screen. A screen with nothing required is idle.
- When not everything fits, the service prefers plans in which every notice is seen once, the more important first, to those with repeats. Among equals, the one that its crew has gone longest without goes first, so crews take turns too.
- Repeats are spread through a stay, unless packing them together fits more in.
- Crews that share a language and a screen can share a showing.
- Nothing new is planned in the next 3 seconds. A withdrawal or an acknowledgement doesn't recall the minute of showings that a display already has.
- A notice's start is never earlier than its posting. It can gain translations, but to change anything else, withdraw it and post another.
- A withdrawal or a crew's last acknowledgement ends the requirement in stays that aren't over. Earlier shortfalls stay in the report. A withdrawn notice isn't listed as missed.
- A worker who joins a crew brings back its notices until they acknowledge too. A crew with no workers on record is always shown its notices.
- Once a notice has ended or been withdrawn, workers who join or leave don't change whether their crew has acknowledged it. After its end, a late swipe can still complete the crew's acknowledgement, but never undoes it.
- An acknowledgement belongs to the worker's id and not the badge, even if that id is removed and saved again. It's taken at any display, once the notice has started and unless it's withdrawn, even if the worker wasn't shown it.
- A withdrawal or a translation stays in force if the clock is set back. Once a stay in the repeated time is over, though, `/unplaced` treats either as having come too late for it.
- If the clock is set back, a crew's acknowledgement doesn't free the time that's repeated, and a notice that comes back on ignores the workers who joined or left after its end, until that crew next changes. A notice that was posted meanwhile waits for its start, and showings that were handed out are sent again at their times.
- The count of a key's unknown badges starts afresh when the server restarts.
- A crew's stays at one screen can't overlap, but it may be near two screens at once. Past stays can be added or removed, and the reports follow.
- A crew's language can't change once it has a stay. Screens, crews, notices and showings are never removed.
- Ids and language tags are 1 to 64 of a-z, 0-9, - and _. Languages match exactly, so "zh" isn't "zh-hans".
- Quotas: a stay lasts at most 24 hours, a batch has 200 stays, a screen 300 stays a day (UTC), and a crew 500 workers. At most 200 notices are on or waiting, each with up to 200 crews and 20 versions, of 8,000 bytes and 600 seconds. `/unplaced` covers up to 8 days at once, and no further than 24 hours ahead.
