# Notices on Shared Screens

This is an HTTP service for a factory whose workers have no inboxes, and see screens only at gowning rooms, benches and breaks. Supervisors post notices, and planners record when each crew is near each screen. The service works out what every screen should show, so that each crew gets a chance to read its notices in its own language, and it reports whatever didn't fit.

- A **crew** is a group of workers who read one language.
- A **stay** is a period that a crew spends at one screen. A planner enters it by hand, or saves a **pattern** of shifts from which the service makes stays.
- A **notice** is for some crews, and is **waiting** until its start and then **on** until its end. It has a text and a reading time in each of its languages.
- A **showing** is one appearance of a notice on a screen. It **counts** for a crew if it's wholly within their stay and in their language.
- A notice is **required** in every stay of its crews while it's on: once if it's routine, twice if it's important and three times if it's critical. That ends when the whole crew has **acknowledged** it by swiping their badges.
- A screen's **plan** is a forecast of its showings, which is made afresh for each request. Its **display** keeps fetching the next minute of that, and those showings are then **handed out**. The two together are the screen's **rotation**.

## Running it

You need Stet, and for this example bash, curl 7.82 or later, openssl and GNU date. Build the server, and start it on an empty folder:

    stet build
    export ADMIN_TOKEN=$(openssl rand -hex 16)
    DATA=$(mktemp -d) tmp/main &
    curl -s --retry 10 --retry-connrefused 127.0.0.1:8080/healthz; echo

In the same shell, put a crew at a screen for the next five minutes, and post a notice for it:

    api() { curl -s -X "$1" "127.0.0.1:8080$2" -H "Authorization: Bearer ${KEY:-$ADMIN_TOKEN}" ${3:+--json} ${3:+"$3"}; echo; }
    at() { date -u -d "$1" +%FT%TZ; }
    field() { sed "s/.*\"$1\":\"\([^\"]*\)\".*/\1/"; }

    api PUT /screens/gown '{"name":"Gowning room","place":"gowning_room"}'
    api PUT /crews/day '{"name":"Day shift","language":"en"}'
    api PUT /workers/ann '{"name":"Ann","badge":"04A1F2","crew":"day"}'
    api POST /stays '{"stays":[{"crew":"day","screen":"gown","start":"'$(at now)'","end":"'$(at '5 min')'"}]}'
    NOTICE=$(api POST /notices '{"title":"Gloves","importance":"important","audience":["day"],"end":"'$(at '2 days')'",
      "versions":[{"language":"en","text":"Wear the blue gloves.","reading_seconds":15}]}' | field id)
    api GET /screens/gown/rotation

The last reply has two showings, one in 3 seconds and one halfway through the stay. Now act as the display, which is sent the first of them and takes Ann's swipe. The crew's status is then `acknowledged`.

    DISPLAY_KEY=$(api POST /keys '{"name":"Gowning room","role":"display","screen":"gown"}' | field token)
    KEY=$DISPLAY_KEY api POST /display/rotation
    KEY=$DISPLAY_KEY api POST /display/acknowledgements '{"notice":"'$NOTICE'","badge":"04A1F2"}'
    api GET /notices/$NOTICE/reach

Last, give the crew a stay from 08:00 to 08:05 on every weekday in Bangkok, list the stays, and stop the server:

    api PUT /patterns/week '{"crew":"day","zone":"Asia/Bangkok","first_day":"'$(date -d monday +%F)'","cycle_days":7,
      "stays":[{"days":[1,2,3,4,5],"screen":"gown","start":"08:00","end":"08:05"}]}'
    api GET /screens/gown/stays
    kill $!

The server listens on `HOST` and `PORT` (127.0.0.1:8080), and keeps its data in the folder `DATA` (data/). Before other machines can reach it, set `HOSTS` to the names that they'll call it by.

## What gets shown
When a stay is too short for everything, the service prefers one showing of each critical notice, then of each notice that's **new** to the crew (it has had no showing that counts), and then of the others. Repeats come last. Among equals, the crew that has gone longest without its notice goes first, so crews take turns.

A notice is **due** at equal shares of the time that it's on in a stay. For a critical one from 08:00 to 16:00, that's 08:00, 10:40 and 13:20. Crews that read the same language can share a showing, so a stay's required showings may be far from those times. If none starts within five minutes of a due time, the stay gets an **extra** showing in the next idle time that fits it.

## Routes
Every caller sends a bearer token. The admin may use all but a display's routes, and "office" means a supervisor or a planner. Times are RFC 3339, in whole seconds. A list takes `limit` (1 to 500) and `cursor`, and returns `items`, with `next` if there's another page.

| Route | Who | What it does |
|-|-|-|
| `POST /keys`, `GET /keys`, `DELETE /keys/:id` | admin | Issues, lists and revokes keys. `role` is `supervisor`, `planner` or `display` |
| `PUT /screens/:id` | planner | Saves a screen. `place` is `gowning_room`, `bench` or `break_area` |
| `PUT /crews/:id` | planner | Saves a crew and its language |
| `PUT /workers/:id`, `DELETE /workers/:id`, `GET /crews/:id/workers` | planner | Keeps each crew's workers and badges |
| `POST /stays`, `DELETE /stays/:id` | planner | Records a batch of stays, all or none, or removes one |
| `PUT /patterns/:id`, `DELETE /patterns/:id` | planner | Saves or deletes a pattern of a crew's shifts |
| `POST /notices` | supervisor | Posts a notice. `importance` is `routine` (the default), `important` or `critical`, and `start` is optional |
| `POST /notices/:id/versions`, `POST /notices/:id/withdrawal` | supervisor | Adds a translation, or withdraws the notice |
| `PUT /notices/:id/versions/:language` | supervisor | Corrects the `text` and `reading_seconds` in one language. Both are required, and the notice mustn't have ended or been withdrawn |
| `GET /screens`, `/crews`, `/notices`, `/notices/:id`, `/patterns`, `/patterns/:id`, `/screens/:id/stays?since=` | office | Shows what's stored, and when each screen last fetched. A stay has its `pattern`, unless it was entered by hand |
| `GET /skipped?crew=` | office | Lists the coming stays that patterns call for and that aren't on record, by start, pattern and screen |
| `GET /screens/:id/rotation?minutes=` | office | Previews a rotation, for an hour or up to a day |
| `GET /unplaced?since=&until=&screen=` | office | Lists the stays that are short of a required showing, in the order that they start, by default from a day ago to a day ahead |
| `GET /missed?since=` | office | Lists the notices that some crew has had no chance to read, by default of the last week |
| `GET /notices/:id/reach`, `/notices/:id/acknowledgements` | office | Shows each crew's status, or who has acknowledged |
| `POST /display/rotation` | display | Fetches the showings that start in the next minute |
| `POST /display/acknowledgements` | display | Records a worker's badge for a notice. After 500 unknown badges, a key is allowed 10 more a minute, and any swipe gets 429 until the next is due |
| `GET /healthz` | anyone | Says that the server is up |

**A display** should fetch about every 20 seconds, and play each showing from its `start` to its `end`. A reply leaves out a showing that has begun, so the display has to finish the one that's playing. A later reply may add showings between those of an earlier one. The reply's `now` is the server's clock.

**A correction leaves it the same notice.** Acknowledgements stand, and a crew that has had a chance to read it still has, so a change that everyone must read afresh needs a new notice.

**An unplaced showing's `reason`** is `no_translation`, `too_little_time` (the part of the stay in which the notice is on couldn't hold its showings even on an empty screen) or `no_screen_time` (other showings took the time, the display didn't fetch, or the stay or the translation was saved too late). Until the stay `is_over`, the report assumes that the display keeps fetching.

**A crew's `status`** is `acknowledged`, or `had_chance` once a showing that counts for it has been handed out and has ended. Otherwise it says why not: `no_translation`, `stay_to_come`, `not_shown` or `no_stay`.

**A pattern** has an IANA `zone`, and a cycle whose day 1 is `first_day`, which may be past. It repeats for good or through an optional `last_day`, and dates in an optional `days_off` are left out without shifting it. Its times are HH:MM or HH:MM:SS by the local clock, up to 48:00, so 26:00 is 02:00 the next morning. The service records the stays that haven't begun, up to 14 days after today in that zone. Replacing or deleting the pattern removes the coming stays that are no longer called for.

**A skipped stay's `reason`** is the first that applies of `cancelled` (a planner removed it), `clock_change` (the local clock's change leaves it empty, or over 24 hours long), `overlap` (the crew is already at that screen) and `over_quota` (the screen has its 300 stays that day). The last two are made after all if the obstacle goes before they begin.

NOTES.md has the finer rules.

## Limits
- **There are quotas.** A stay lasts at most 24 hours, a batch has at most 200 stays, a screen 300 stays a day (UTC), and a crew 500 workers. At most 200 notices are on or waiting, each with up to 200 crews and 20 languages, and a text has up to 8,000 bytes and 600 seconds. `/unplaced` covers up to 8 days at once, and no further than 24 hours ahead.
- **Patterns have quotas too.** There are at most 500, and a crew may have several. Each has a cycle of 1 to 56 days, up to 100 days off, and 1 to 200 entries, with at most 20 on any day. An entry lasts from 1 second to 24 hours, and can't overlap another at its screen.
- **Fetches aren't limited.** On a screen at every quota each takes about a second, so 100 at once can take gigabytes of memory.
- **A very large floor has to ask for `/unplaced` a screen at a time,** with `?screen=`. With 200 screens that are each full all day, the whole report gets 504, even for a short period.
- **A critical notice can go unseen though another order would have fitted it,** and so can any other, since the service tries only a few orders. If critical notices fill every stay, the others are never shown. The reports list both cases.
- **Required repeats that are overdue follow each other at once,** as when a display comes on late or a crowd has filled the start of the stay.
- **A preview can list a repeat that's never sent.** Once an extra showing has made up the stay's number, that repeat is dropped if another showing meets its due time.
- **On a crowded screen, a crew can wait more than five minutes though the screen was idle.** No single plan does that, but a later one can move the showing that was to meet the due time, after the idle time has passed. The crew then gets the next idle time. On random screens, that happened to about 1 in 30,000 of the notices in a stay.
- **A showing counts once it's fetched,** even if the reply never reaches the screen, or the display fails to play it.
- **Planners must never give a leaver's id to someone else,** since that person would inherit the leaver's acknowledgements, with no warning.
- **After a fast clock is set back, a withdrawn notice can be shown hours later,** because a showing that was handed out is never taken back. So can a text that was corrected, if the showing is too short for the new reading time, and it still counts as a chance.
- **A correction that's made while the clock is wrongly behind can change what's reported of a stay that's really over,** such as its `reason`.
- **Older builds didn't record workers' moves.** For a notice that ended before the upgrade, `acknowledged` goes by the crew's workers at the upgrade, and a crew that had it keeps it.
- **The time zones' rules are built into the program.** If a country changes its clocks, build with a newer Stet, and then save that zone's patterns again to remove the stays at the old times.

## What's proved
`stet prove --thorough` proves these for every input, and takes the store's word for its tables. Words such as "past", "begun" and "over" go by the server's clock at the time.

**No request can break these rules of the stored data** (src/state.stet).
- Showings that were handed out never overlap on a screen, and are never moved or taken back.
- While a notice is on or waiting, a crew has acknowledged it just when it has workers and all of them have, whatever the clock did earlier. Until then, the notice stays required. That the last swipe ends the requirement is proved only if the clock hasn't been set back.
- No change rewrites whether a crew had acknowledged a notice at a past time.
- A notice keeps its crews, times, importance and withdrawal, and a correction is dated and overwrites no earlier text or reading time. An acknowledgement never changes, and no crew or screen is removed.
- Saving or deleting a pattern alters only that pattern's own stays that haven't begun, and a cancelled stay isn't made again while its cancellation is stored.

**Each plan keeps these rules** (src/forecast.stet). They say nothing about how one plan compares with the next.
- Its showings overlap neither each other nor any that was handed out.
- Each lasts exactly its current reading time, and lies within a stay of a crew that needs it, while the notice is on. None is of a withdrawn notice.
- In the stays that are found for the next 24 hours, a required showing is left out only if it has no translation, or the plan has no idle time that would fit it from 3 seconds ahead on.
- The plan of a fetch or a preview leaves no such idle time while a notice is due in one of those stays and would fit, unless a showing that counts starts within five minutes of the due time, or between then and the idle time.
- Adding the extra showings moves or removes no required one.
- The showings that a fetch picks are needed and have their reading time too. It stores no others, and drops one only if it's too late for it, or another fetch came first.

**The reports are right about what they look at** (src/unplaced.stet, src/reach.stet).
- Planning and the reports count a showing only if it's wholly within the stay and in the crew's language.
- For each stay that `/unplaced` looks at, it lists just the required notices that are short, with the exact number missing.
- A crew is `had_chance` only if a showing that counts for it was handed out and has ended. For each notice that `/missed` looks at, it leaves out only those crews and the ones that have acknowledged.

**Later changes leave the past alone** (src/notices.stet, src/wordings.stet, src/settling.stet).
- A correction loses no acknowledgement and no chance to read. A stay that's over keeps its showings, and requires just what it did before.
- The text that's chosen for a showing is the one that it was handed out with, or a later one that it's long enough for.
- A worker's move doesn't by itself change whether a crew has acknowledged a notice that has ended or been withdrawn.

**Some rules aren't proved, but are checked on every change,** which is refused if it breaks one. A showing that's handed out lasts its reading time, and a crew with stays keeps its language. Keys, notices, screens, crews, workers, stays and patterns are changed only by the role that may, and a display acts only for its own screen. By itself, the service removes no stay, and adds only the coming ones that a pattern calls for. A pattern's stay that's removed is cancelled for as long as the pattern calls for it.

## What's only tested
`stet test --thorough --scripts` runs the tests, which are the only check of the following.
- **Plans and reports miss no stay and no chance.** They find those by indexes on disk, which a proof can't follow. Which stays and notices a report looks at, its pages, and the reasons that it gives are also only tested.
- **A fetch sends the next minute of the plan,** with the right texts, and `/unplaced` agrees with a preview.
- **A busy screen's time goes to the right notices.** On random screens, a crew that's alone never loses a new notice to a repeat, or to a routine or important one that it has had. A stay only goes without a notice for those that rank higher or have waited as long. That a notice is marked as had only for a showing that counts is proved, but that each is marked is tested.
- **A critical notice that's forecast for a stay is shown in it,** if nothing changes and fetches are at most 57 seconds apart.
- **Repeats are spread through a stay.** Extra showings go in order of importance, crews share them, and a due time that's met gets none.
- **The right swipes are taken,** and a late one goes by the workers that the crew had as the notice ended. The reports are put right after the clock is set back.
- **Each stay that a pattern calls for is recorded once and in time, or is listed with the right reason.** The proof says only that once the service tries to make a stay, it ends up recorded or skipped, and displaces no other.
- **Bad patterns and corrections are refused.** A correction is stored as it was sent, reaches showings within two minutes, and leaves the reports' replies about the past as they were.
- **Each role is kept to its own routes,** and no reply tells a supervisor or a display a worker's badge. A display can still test a guess by swiping it, up to the limit on unknown badges.
- **The service survives crashes, failed reads and writes, and requests that race.** It also opens data from before it kept track of new notices, by reading every stay at the first start.
- **It works at its quotas.** The scripts in test/ run the built server with a screen at every quota, 500 of the largest patterns, and a long history of missed notices.

Two tests run random sequences of requests on the whole server, and compare it with a separate model after each step. src/floor_model.tests does that for previews and reports, and src/patterns_model.tests for patterns.
