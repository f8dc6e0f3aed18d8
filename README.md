# Notices on Shared Screens

An HTTP service that arranges factory notices into timed rotations for shared displays. Planners record when each crew is near each screen, supervisors post notices, and displays fetch what to show. Workers acknowledge by badge, and supervisors see what couldn't be placed and which crews had no chance to read something.

## Running it

    stet build
    export ADMIN_TOKEN=$(openssl rand -hex 16)
    tmp/main &

It listens on `HOST` and `PORT` (127.0.0.1:8080), and keeps its data in the folder `DATA` (data/). Before other machines can reach it, set `HOSTS` to the names that they'll call it by.

This puts a crew at a screen for the next five minutes, posts a notice, and acts as the display:

    api() { curl -s -X "$1" "127.0.0.1:8080$2" -H "Authorization: Bearer ${KEY:-$ADMIN_TOKEN}" ${3:+--json} ${3:+"$3"}; echo; }
    at() { date -u -d "$1" +%FT%TZ; }
    field() { sed "s/.*\"$1\":\"\([^\"]*\)\".*/\1/"; }

    api PUT /screens/gown '{"name":"Gowning room","place":"gowning_room"}'
    api PUT /crews/day '{"name":"Day shift","language":"en"}'
    api PUT /workers/ann '{"name":"Ann","badge":"04A1F2","crew":"day"}'
    api POST /stays '{"stays":[{"crew":"day","screen":"gown","start":"'$(at now)'","end":"'$(at '5 min')'"}]}'
    NOTICE=$(api POST /notices '{"title":"Gloves","importance":"important","audience":["day"],"end":"'$(at '2 days')'",
      "versions":[{"language":"en","text":"Wear the blue gloves.","reading_seconds":15}]}' | field id)
    api GET /screens/gown/rotation
    api GET /missed

    DISPLAY_KEY=$(api POST /keys '{"name":"Gowning room","role":"display","screen":"gown"}' | field token)
    KEY=$DISPLAY_KEY api POST /display/rotation
    KEY=$DISPLAY_KEY api POST /display/acknowledgements '{"notice":"'$NOTICE'","badge":"04A1F2"}'
    api GET /notices/$NOTICE/reach

## Routes
Every caller sends a bearer token. The admin may use all but a display's routes, and "office" means a supervisor or a planner. Times are RFC 3339, in whole seconds. A list takes `limit` and `cursor`, and returns `items`, with `next` if there's another page.

| Route | Who | What it does |
|-|-|-|
| `POST /keys`, `GET /keys`, `DELETE /keys/:id` | admin | Issues, lists and revokes keys. `role` is `supervisor`, `planner` or `display` |
| `PUT /screens/:id` | planner | Saves a screen. `place` is `gowning_room`, `bench` or `break_area` |
| `PUT /crews/:id` | planner | Saves a crew and its language |
| `PUT /workers/:id`, `DELETE /workers/:id`, `GET /crews/:id/workers` | planner | Keeps each crew's workers and badges |
| `POST /stays`, `DELETE /stays/:id` | planner | Records a batch of stays, all or none, or removes one |
| `POST /notices` | supervisor | Posts a notice. `importance` is `routine` (the default), `important` or `critical`, and `start` is optional |
| `POST /notices/:id/versions`, `POST /notices/:id/withdrawal` | supervisor | Adds a translation, or withdraws the notice |
| `GET /screens`, `/crews`, `/notices`, `/notices/:id`, `/screens/:id/stays?since=` | office | Shows what's stored, and when each screen last fetched |
| `GET /screens/:id/rotation?minutes=` | office | Previews a rotation, for an hour or up to a day |
| `GET /unplaced?since=&until=&screen=` | office | Lists the stays that are short of a required showing, by default from a day ago to a day ahead |
| `GET /missed?since=` | office | Lists the notices that some crew has had no chance to read, by default of the last week |
| `GET /notices/:id/reach`, `/notices/:id/acknowledgements` | office | Shows each crew's status, or who has acknowledged |
| `POST /display/rotation` | display | Fetches the showings that start in the next minute |
| `POST /display/acknowledgements` | display | Records a worker's badge for a notice |
| `GET /healthz` | anyone | Says that the server is up |

**A display** should fetch about every 20 seconds, and play each showing from its `start` to its `end`. A reply leaves out a showing that has begun, so finish the one that's playing. The reply's `now` is the server's clock.

**An unplaced showing's `reason`** is `no_translation`, `too_little_time` (the stay couldn't hold its showings even on an empty screen) or `no_screen_time` (other showings took the time, or the display didn't fetch). Until the stay `is_over`, the report is a forecast that assumes the display keeps fetching.

**A crew's `status`** is `acknowledged` or `had_chance`, or else says why it has had no chance so far: `no_translation`, `stay_to_come`, `not_shown` or `no_stay`.

## What's proved, and what's tested
Proved, for any stays and notices that the scheduling code is given:
- The showings that it plans for a screen never overlap.
- Each lasts exactly the reading time that was posted for its language, and lies wholly within the stay of a crew that needs it, while the notice is on.
- In planning and in counting what's unplaced, a showing counts for a crew only if it's wholly within the stay and in the crew's language.
- The count of what's unplaced includes every need that's short, with the exact number of showings that are missing.
- A showing is left out only if it has no translation, or the finished plan has no gap that it would fit in the time that's still open. That doesn't mean that no other order would have fitted more.

Checked on every change to the stored data: a showing that's handed out overlaps no other on its screen, lasts its reading time, and never changes afterward.

Only tested:
- Finding the stays, notices and earlier showings that feed the scheduling and the reports, and writing their replies. Generated mornings on the whole server compare `/unplaced` and `/missed` with a model of what the displays were sent.
- Acknowledgements, which crews had a chance, which notice wins a full screen, and the spreading of repeats.
- Roles, crashes, failed writes and requests that race. Failed reads from the disk aren't tested.
- Size: test/run.stet runs one screen at every quota.
