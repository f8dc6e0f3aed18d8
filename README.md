# Notices on Shared Screens

An HTTP service that arranges factory notices into timed rotations for shared displays. Planners record when each crew is near each screen, by hand or as a pattern of shifts, supervisors post notices, and displays fetch what to show. Workers acknowledge by badge, and supervisors see what couldn't be placed and which crews had no chance to read something.

## Running it

    stet build
    export ADMIN_TOKEN=$(openssl rand -hex 16)
    tmp/main &

It listens on `HOST` and `PORT` (127.0.0.1:8080), and keeps its data in the folder `DATA` (data/). Before other machines can reach it, set `HOSTS` to the names that they'll call it by.

This puts a crew at a screen for the next five minutes, posts and corrects a notice, and acts as the display:

    api() { curl -s -X "$1" "127.0.0.1:8080$2" -H "Authorization: Bearer ${KEY:-$ADMIN_TOKEN}" ${3:+--json} ${3:+"$3"}; echo; }
    at() { date -u -d "$1" +%FT%TZ; }
    field() { sed "s/.*\"$1\":\"\([^\"]*\)\".*/\1/"; }

    api PUT /screens/gown '{"name":"Gowning room","place":"gowning_room"}'
    api PUT /crews/day '{"name":"Day shift","language":"en"}'
    api PUT /workers/ann '{"name":"Ann","badge":"04A1F2","crew":"day"}'
    api POST /stays '{"stays":[{"crew":"day","screen":"gown","start":"'$(at now)'","end":"'$(at '5 min')'"}]}'
    NOTICE=$(api POST /notices '{"title":"Gloves","importance":"important","audience":["day"],"end":"'$(at '2 days')'",
      "versions":[{"language":"en","text":"Wear the blue glvoes.","reading_seconds":15}]}' | field id)
    api PUT /notices/$NOTICE/versions/en '{"text":"Wear the blue gloves.","reading_seconds":25}'
    api GET /screens/gown/rotation
    api GET /missed

    DISPLAY_KEY=$(api POST /keys '{"name":"Gowning room","role":"display","screen":"gown"}' | field token)
    KEY=$DISPLAY_KEY api POST /display/rotation
    KEY=$DISPLAY_KEY api POST /display/acknowledgements '{"notice":"'$NOTICE'","badge":"04A1F2"}'
    api GET /notices/$NOTICE/reach

This has the same crew at that screen from 08:00 to 08:05 on every weekday in Bangkok, from the coming Monday on:

    api PUT /patterns/week '{"crew":"day","zone":"Asia/Bangkok","first_day":"'$(date -d monday +%F)'","cycle_days":7,
      "stays":[{"days":[1,2,3,4,5],"screen":"gown","start":"08:00","end":"08:05"}]}'
    api GET /screens/gown/stays
    api GET /skipped

## Routes
Every caller sends a bearer token. The admin may use all but a display's routes, and "office" means a supervisor or a planner. Times are RFC 3339, in whole seconds. A list takes `limit` and `cursor`, and returns `items`, with `next` if there's another page.

| Route | Who | What it does |
|-|-|-|
| `POST /keys`, `GET /keys`, `DELETE /keys/:id` | admin | Issues, lists and revokes keys. `role` is `supervisor`, `planner` or `display` |
| `PUT /screens/:id` | planner | Saves a screen. `place` is `gowning_room`, `bench` or `break_area` |
| `PUT /crews/:id` | planner | Saves a crew and its language |
| `PUT /workers/:id`, `DELETE /workers/:id`, `GET /crews/:id/workers` | planner | Keeps each crew's workers and badges |
| `POST /stays`, `DELETE /stays/:id` | planner | Records a batch of stays, all or none, or removes one |
| `PUT /patterns/:id`, `DELETE /patterns/:id` | planner | Saves or deletes a pattern of a crew's shifts |
| `POST /notices` | supervisor | Posts a notice. `importance` is `routine` (the default), `important` or `critical`, and `start` is optional |
| `POST /notices/:id/versions`, `POST /notices/:id/withdrawal` | supervisor | Adds a translation, or withdraws the notice |
| `PUT /notices/:id/versions/:language` | supervisor | Corrects the `text` and `reading_seconds` in one language. Both are required, and the notice mustn't have ended or been withdrawn |
| `GET /screens`, `/crews`, `/notices`, `/notices/:id`, `/patterns`, `/patterns/:id`, `/screens/:id/stays?since=` | office | Shows what's stored, and when each screen last fetched. A stay has its `pattern`, unless it was entered by hand |
| `GET /skipped?crew=` | office | Lists the coming stays that patterns call for and that aren't on record, by start, pattern and screen |
| `GET /screens/:id/rotation?minutes=` | office | Previews a rotation, for an hour or up to a day |
| `GET /unplaced?since=&until=&screen=` | office | Lists the stays that are short of a required showing, in the order that they start, by default from a day ago to a day ahead |
| `GET /missed?since=` | office | Lists the notices that some crew has had no chance to read, by default of the last week |
| `GET /notices/:id/reach`, `/notices/:id/acknowledgements` | office | Shows each crew's status, or who has acknowledged |
| `POST /display/rotation` | display | Fetches the showings that start in the next minute |
| `POST /display/acknowledgements` | display | Records a worker's badge for a notice. After 500 unknown badges, a key is allowed 10 more a minute, and any swipe gets 429 until the next is due |
| `GET /healthz` | anyone | Says that the server is up |

**A display** should fetch about every 20 seconds, and play each showing from its `start` to its `end`. A reply leaves out a showing that has begun, so finish the one that's playing. A later reply may add showings between those of an earlier one. The reply's `now` is the server's clock. Fetches aren't limited, and on a screen at every quota each takes about a second, so 100 at once can take gigabytes of memory.

**A correction leaves it the same notice.** Acknowledgements stand, and a crew that has had a chance to read it still has, so **a change that everyone must read afresh still needs a new notice.** Reading the notice and the forecast go by a correction at once. The minute of showings that a display already has keeps the old text and reading time, and later ones have the new. Earlier texts stay in the data.

**When a stay is too short for everything,** the service prefers one showing of each critical notice, then of each notice that's new to the crew, then of the others, and repeats come last. Within each of those ranks, the notice that its crew has gone longest without goes first, so crews take turns. Whatever gives way is listed in `/unplaced`. If critical notices fill every stay, others may still go unseen, and `/missed` lists them.

**A long stay keeps its own times, whoever else passes.** A notice is due at equal shares of the time that it's on in a stay: for a critical one from 08:00 to 16:00, at 08:00, 10:40 and 13:20. A due time is met if a showing that counts for the stay starts at most five minutes before or after it, and crews share those. Otherwise the stay gets an *extra* showing in the first idle time from then on that fits it, unless another that counts comes first, and even if it has its required number already. Where several are due at once, the more important goes first. Extra showings take no time that a required one needs. They count like any other, and end with a withdrawal or the crew's acknowledgement, but `/unplaced` never lists one.

**A critical notice that's forecast for a stay is shown in it,** at least once, if nothing changes. Its time and its repeats can still move, and so can other notices. These count as changes, and can upset the forecast for the stays that they affect, and for those at that screen that overlap or follow them:
- A critical notice is posted, translated, withdrawn or given another reading time, or a swipe or a worker's move changes whether a crew needs it.
- A stay is added or removed, by hand or by a pattern. One that comes within the forecast's 24 hours counts as added then.
- A crew is sent a critical notice at another screen, or a stay in which it had one is added or removed, since that changes whose turn it is.
- The display goes more than 57 seconds without a fetch, or the server's clock jumps.

After a change, the forecast is firm again from the display's next fetch. A preview before that fetch may count on time that will have passed. A restart isn't a change, and nor is anything that's done to routine or important notices.

**An unplaced showing's `reason`** is `no_translation`, `too_little_time` (the part of the stay in which the notice is on couldn't hold its showings even on an empty screen) or `no_screen_time` (other showings took the time, the display didn't fetch, or the stay or the translation was saved too late). Until the stay `is_over`, the report is a forecast that assumes the display keeps fetching.

**A crew's `status`** is `acknowledged` or `had_chance`, or else says why it has had no chance so far: `no_translation`, `stay_to_come`, `not_shown` or `no_stay`. Once a notice has ended, `acknowledged` goes by the workers that the crew had as it ended, though the counts in `/notices/:id/reach` go by the present ones. Older builds didn't record moves, so **for a notice that ended before the upgrade, the crew's workers at the upgrade count.** A crew that was already `acknowledged` stays so.

## Patterns
- `zone` is an IANA name. `first_day`, which may be past, is day 1 of a cycle that repeats for good, or through an optional `last_day`. Dates in an optional `days_off` call for nothing, and don't shift the cycle.
- Times are HH:MM or HH:MM:SS, from 00:00 to 48:00, so 26:00 is 02:00 the next morning. They go by the local clock. A time that occurs twice means the first, and one that's jumped over means the moment of the jump.
- A cycle has 1 to 56 days. A pattern has 1 to 200 entries, at most 20 for any day of its cycle, and up to 100 days off. An entry lasts from 1 second to 24 hours, and can't overlap another at its screen. There are at most 500 patterns, and a crew may have several.

The service records each stay that a pattern calls for and that hasn't begun, for dates up to 14 days after today in its zone. It does so on saving, and then keeps up by itself, at most a minute late. Replacing or deleting a pattern removes those of its stays that haven't begun and are no longer called for. The rest keep their ids.

**A skipped stay's `reason`** is the first of these that applies: `cancelled` (a planner removed it by `DELETE /stays/:id`), `clock_change` (the local clock's change leaves it empty, or over 24 hours long), `overlap` (the crew is already at that screen then) or `over_quota` (the screen has its 300 stays that day). The last two are made after all if the obstacle goes before they begin. Among stays due together, the earlier start goes first, then the lower pattern id.

**The zones' rules are built into the program.** If a country changes its clocks, build with a newer Stet, and then save that zone's patterns again to remove the stays at the old times.

## Limits
- **A very large floor has to ask for `/unplaced` a screen at a time,** with `?screen=`. With 200 screens that are each full all day, the whole report gets 504, even for a short period.
- **A critical notice can go unseen though another order would have fitted it,** and so can any other. The service tries a few orders and not all of them. It's listed in `/unplaced`.
- **Required repeats that are overdue follow each other at once,** as when a display comes on late or a crowd has filled the start of the stay. They aren't spread again over what's left of it.
- **A preview can list a repeat that's never sent.** Once an extra showing has been sent, the stay may have its number without that repeat, which is then dropped if another showing meets its due time.
- **On a crowded screen, a crew can wait more than five minutes though the screen was idle.** That happens if the showing that was to meet its due time is moved after the idle time has passed. It then gets the next idle time. On drawn screens, it happened to about 1 in 30,000 of the notices in a stay.
- **A showing counts once it's fetched,** even if the reply never reaches the screen, or the display fails to play it. The crew is then `had_chance`.
- **Planners must never give a leaver's id to someone else,** since that person would inherit the leaver's acknowledgements, with no warning.
- **After a fast clock is set back, a withdrawn notice can be shown hours later.** A showing that was handed out is never taken back.
- **So can a text that was corrected,** if the showing is too short for the new reading time. It still counts as a chance.
- **A correction that's made while the clock is wrongly behind can change what's reported of a stay that's really over,** such as its `reason`.

## What's proved, and what's tested
The numbers are those of the rules in NOTES.md. The proofs take the store's word for its tables. Words such as "past", "begun" and "over" go by the server's clock at the time, so a change that's made while that clock is behind can affect a stay that's really over.

**Proved for every route,** starting from an empty store (src/state.stet):
- The showings that displays were given never overlap on one screen (1), and are never moved or taken back (5).
- While a notice is on or waiting, a crew counts as having acknowledged it just when the crew has workers and all of them have, whatever the clock did earlier. Until then, it's required in each of their stays while it's on (6). That the last acknowledgement frees those stays is proved only if the clock hasn't been set back.
- No change rewrites whether a crew had acknowledged a notice at a past time.
- A notice keeps its audience, times, importance and withdrawal. A version only gains corrections, which are dated when they're made, and no earlier text or reading time is overwritten. An acknowledgement never changes, and no crew or screen is removed.
- Saving or deleting a pattern alters no stay but that pattern's own that haven't begun (11).
- A cancelled stay is never made again while its cancellation is stored (12).

**Proved of a screen's plan,** which fetches and previews use, and `/unplaced` without its extra showings (src/forecast.stet). The plan is the showings that haven't been handed out yet. It's made afresh for each request, and these say nothing about how one plan compares with the next.
- Its showings overlap neither each other nor any that was handed out (1).
- Each lasts exactly the reading time for its language, as last corrected (2), and lies wholly within a recorded stay of a crew that needs it, while the notice is on.
- None is of a withdrawn notice. But a showing that was handed out before a withdrawal is still sent, which can be hours later if the clock was set back.
- In the stays that are found for the next 24 hours, a required showing is left out only if it has no translation, or the plan leaves no idle time that would fit it, from 3 seconds ahead on. Which notices get a busy screen's time isn't proved, and a critical one may be left out though another order would have fitted it.
- In those stays, the plan of a fetch or a preview leaves no idle time that would fit a notice that's due, from 3 seconds ahead on, unless a showing that counts for the stay starts within five minutes of the due time, or between the due time and that idle time (18).
- Adding the extra showings moves or removes none of those that were planned as required (19).
- The showings that a fetch picks are needed and have their reading time, as above. It stores no others, and stores each of them unless it's too late for it or another fetch came first.

**Proved of the reports** (src/unplaced.stet, src/reach.stet):
- A showing counts for a crew only if it's wholly within the stay and in the crew's language (3). Planning and all the reports are proved against that one definition.
- For each stay that `/unplaced` looks at, it lists just the required notices that are short, with the exact number missing from what was handed out or is planned (4).
- A crew's status is `had_chance` only if a display was given a showing that counts for it, and that has ended. For each notice that `/missed` looks at, it leaves out only the crews that had such a chance or count as having acknowledged.

**Proved of a worker's move** (src/settling.stet): bringing a crew up to date after one doesn't change whether it has acknowledged a notice that has ended or been withdrawn (17). What a later swipe then does is only tested.

**Proved of a correction** (src/notices.stet, src/wordings.stet):
- It changes nothing but the notices and their texts. Every crew that had acknowledged a notice, or had a chance to read it, still has (13).
- A stay that's over requires just what it did before, with the same reading times, and has the same showings (14). `/unplaced` works from those.
- The wording that's chosen for a showing is the one that it was handed out with, or a later one that it's long enough for (2).

**Checked on every change,** and not proved: a showing that's handed out lasts the reading time of its wording (2), and a crew with stays keeps its language. Keys, notices, screens, crews, workers and their moves, stays and patterns are changed only by the role that may, and a screen's showings, promised times and swipes are saved only by its own display (7). By itself, the service only adds coming stays that a stored pattern calls for, and never removes one (7). A pattern's stay that's removed is cancelled for as long as the pattern calls for it (12).

**Only tested:**
- That no stay is missed by a plan or a report, and no chance by `/missed` or `/notices/:id/reach`. They're found by indexes on disk, which a proof can't follow, and a chance by the marks of which notices a crew has had.
- Which stays and notices a report looks at, its paging and its JSON; that a fetch sends the next minute of the plan, with the right texts; and that `/unplaced` and a preview agree on the required showings, and on what's short.
- The choice between `too_little_time` and `no_screen_time`, the statuses that say why a crew had no chance, and which swipes are taken.
- Rule 17, for late swipes: on drawn moves and swipes, with restarts and a wrong clock, an ended notice goes by the workers that the crew had as it ended.
- Which notices are new to a crew. A notice is only marked as had for a showing that counts, which is proved. That every such showing is marked, and that removing its stay undoes that, is tested.
- Rule 9. On drawn stays of a crew that's alone, no repeat, and no routine or important notice that it has had, takes time in which a new one would fit. No other order of its critical and new notices would fit one more either, unless a notice both starts and ends in the stay, or showings that were handed out split it.
- Rule 15. On drawn crowded screens, a stay only goes without a notice if it wouldn't fit beside the first showings of those that rank higher, or have waited as long.
- Rule 16. On drawn crowded screens, with fetches up to 57 seconds apart, no forecast loses a critical notice that an earlier one had, even where extra showings are sent.
- The spreading of repeats. On drawn crowded screens, a repeat only comes early if there's no room from its own time on.
- The order of extra showings, that crews share them, and that a due time that's already met gets none. On drawn shifts, none goes before a more important one that's due and would fit there.
- Rule 10: which stays a pattern calls for, that each is dealt with in time and just once, and the reasons and order of skipping. It's proved only that a stay that's dealt with ends up on record or stored as skipped, and displaces no other.
- Which patterns are refused.
- Which corrections are refused, that one is stored as it was sent, and that showings have it within two minutes. That the replies of `/unplaced` for stays that are over, and of `/notices/:id/reach`, are the same after one (13, 14).
- That the reports of past stays and ended notices are put right after the clock is set back.
- Which routes each role may call (7), and that no reply tells a supervisor or a display a worker's badge (8). A display can test a guess by swiping it, up to the limit on unknown badges.
- Opening data from before the service kept track of new notices. The first start on it reads every stay before it serves.
- Crashes, failed reads and writes, and requests that race.
- Size: test/run.stet runs one screen at every quota with 500 corrections, `/unplaced` with 30 more that are full all day, and a preview of over 50,000 showings that are mostly extra. test/patterns.stet runs 500 patterns of the largest size. test/missed.stet times `/missed` with 100 notices that 40 crews haven't seen in 1,680 stays each.

src/floor_model.tests runs generated mornings on the whole server. After each step, it compares the previews and all three reports with a model of what the displays were sent. src/patterns_model.tests does the like for patterns' stays and `/skipped`, with cancellations, power cuts and jumps of the server's clock.
