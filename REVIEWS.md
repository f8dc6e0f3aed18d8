# Reviews

## 9 January 2027, at 8eb4265

### Bugs, worst first

**1. A crew can be passed over for good for a critical notice, while other crews get it in every stay.**
- Input: crews day and lab read English, and night reads Thai. On each hour from 10:00 to 17:00, day and lab are at gown for 30 seconds, and night for 31. Fire is critical and for all three, and takes 20 seconds in each language. The display fetches before each stay.
- Right answer: night is shown the Thai by its second stay. From then on day and lab have had Fire and night never has. NOTES.md says that among equals "the one that its crew has gone longest without goes first, so crews take turns too". English and Thai do alternate if night's stays last 30 seconds, or if lab isn't there.
- What it did: it sent the English in all eight stays, and never the Thai. `/missed` lists night as `not_shown`. So staying longer cost night its only chance. README.md's warning doesn't cover this, since it's about notices that aren't critical.
- The same happens with two crews. Day (30 seconds) has two critical notices of 15 seconds, and night (35 seconds, from the same start) has one of 25. In ten stays, day got both of its notices ten times, and night got nothing.
- If Fire is only important, and night stays 35 seconds, night gets the second stay and none of the next eight. The English is shown in all of those.

**2. A critical notice that's forecast is never shown, though nothing changes and the display keeps fetching.**
- Input: three English crews at gown. A is there from 10:00:40 to 10:01:30, B from 10:00:00 to 10:01:50 and again until 10:03:00, and C from 10:01:30 to 10:03:00. The display fetches every 20 seconds from 09:59:10. These notices are posted at 09:00, in this order:

  | Notice | Crew | Importance | Seconds |
  |-|-|-|-|
  | Menu | B | routine | 20 |
  | Fire | B | critical | 20 |
  | Dust, which ends at 10:02:50 | C | critical | 15 |
  | Bus | C | routine | 20 |
  | Bins | A | routine | 10 |
  | Gas | B | critical | 30 |
  | Acid | C | critical | 40 |
  | Masks | A | important | 40 |

- Right answer: C is shown Acid once. The preview has it at 10:01:45, and `/unplaced` has only 2 of its 3 showings missing. README.md says that this forecast assumes that the display keeps fetching, and it did. By NOTES.md, Acid also goes before a routine notice, and before a critical one that its crew had two minutes ago.
- What it did: from 10:01:30 it sent Menu, Dust, Fire and Gas, though B had been sent Fire at 10:00:00 and Gas at 10:00:20. C never got Acid. A supervisor who checked beforehand had no warning, and `/missed` lists it as `not_shown` afterward.
- On 50 of 1,200 crowded screens that I drew at random, some stay got fewer showings of a notice than were forecast. In 10 cases a notice that was forecast for a stay wasn't shown in it at all. No screen whose forecast was complete lost anything.

**3. `/unplaced` gives no report on a very large floor that's within every quota.**
- Input: 200 screens, each with 139 stays of 610 seconds spread over the next day. There are 40 crews in 4 languages, and 200 notices of mixed importance for all of them, of 1 second each. Then `GET /unplaced`.
- Right answer: a page, even a short one with `next`. Nothing limits the number of screens, and SPEC.md has every unplaced showing reported.
- What it did: 504 after 30 seconds, on a server with no other callers. Asking for only the next ten minutes also got 504, with 150 screens of 287 stays and notices of 5 to 30 seconds. On that floor, `?screen=` took under a second. With 200 screens of 99 stays and 20 notices, the whole report took 3 seconds.

### For the owner to decide
README.md or NOTES.md names each of these gaps. I tried them, and they could hurt someone.
- **A critical notice can go unseen though another order would fit it.** Day stays from 0:00 to 1:00, with a critical notice of 30 seconds and a routine one of 20. Lab stays from 0:20 to 0:55, with a critical one of 20. Both critical ones fit, day's first. The display was sent the routine one and lab's. It's reported. Is that good enough for a critical notice?
- **After a fast clock, a withdrawn notice can be shown hours later.** A display fetched a showing for 15:00, the clock was set back to 09:10, and the notice was withdrawn. At 14:59:50 the display was sent it again. Should a withdrawal win over rule 5 here?
- **So can a text that was corrected.** In the same case, the notice was instead corrected from 20 seconds to 25. The display was sent the old text nearly six hours later, the crew became `had_chance`, and `/unplaced` was empty. The ticket promises the new text after two minutes.
- **A correction made while the clock is wrongly behind changes the past** (rule 14). A one-minute stay at 10:00 was reported as `no_screen_time`. At 10:30 the clock was set to 09:30, the notice was corrected to 61 seconds, and the clock was put right. The stay now reads `too_little_time`.

### What I tried
Bug 1's first input, bug 2's and the clock's jumps ran on the whole server under a simulated clock. The built server showed both bugs too, and ran everything else. I found nothing more in these:
- The 1,200 screens above, in real time with a kill and a restart. No showings overlapped or had the wrong text or length, and `/unplaced` and `/missed` agreed with my own count of what was sent.
- Corrections by each role and by strangers, with odd text and numbers, repeated with an idempotency key, and racing with fetches.
- Every list at `limit=1` and with bad cursors, and times in 1970 and 9999.
- Nine shapes of one screen at the quotas, where a fetch took 0.3 to 2 seconds. Moving a worker between two crews of 499, who had all acknowledged 200 notices, took 0.3 seconds.
- Patterns in 150 zones, against Python's dates. Four were an hour apart: Cuba, Winnipeg, Yellowknife and Casablanca. Python's zone rules were 2025b and the program's are 2026f, which probably explains it, but I couldn't confirm that.

I didn't try a failing disk, or months of history.

## 9 January 2027, a second look, at e481480
The code is the same as above, so those three bugs are still open.

### Bugs, worst first

**4. A worker who leaves after a notice has ended can take the crew off `/missed`, and one who joins can keep it there.**
- Input: day has Ann and Bob, and is at gown from 08:50 to 08:51. Fire is critical, for day, and ends at 09:00. No display fetches, so `/missed` lists day as `not_shown`. At 10:00 a planner moves Bob to lab, and then Ann swipes for Fire.
- Right answer: day is still `not_shown`, as it is if Bob isn't moved. He was in the crew for all of Fire's time, and neither saw it nor swiped. NOTES.md says that once a notice has ended, "workers who join or leave don't change whether their crew has acknowledged it".
- What it did: day became `acknowledged`, and `/missed` was empty. Moving Bob back left it so, with 1 of 2 workers acknowledged. If both are moved out, one swipe by a newcomer does the same.
- The other way round: Bob stays, Cat joins at 10:00, and Ann and Bob both swipe. Day stays `not_shown` and in `/missed`. Without Cat, it becomes `acknowledged`.

**5. `/missed` stops answering once notices have gone unseen for months, even after every crew has had them.**
- Input: 40 crews at 10 screens, each with a pattern of 12 one-minute stays a day. 100 notices are for all of them, and are on for a year. They take 90 seconds, so none can be shown. On day 120, each is corrected to 1 second, and the displays fetch through two stays of each crew.
- Right answer: a page that lists the crews until the correction, and an empty one after it. This is well within every quota, and SPEC.md has supervisors see which crews had no chance.
- What it did: `GET /missed` took 7 seconds on day 30, 15 on day 60 and 26 on day 90. On day 120 it gave 504 after 30 seconds, though `limit=10` still worked. After the correction, `/notices/:id/reach` gave `had_chance` for every crew and notice. But `/missed` gave 504 with no other callers, also after a restart, with `limit=1`, and with a `since` of a minute ago.

**6. A brief crowd in the afternoon puts all of another crew's repeats into the first minute of its shift.**
- Input: three English crews at one screen. Bench is there from 08:00 to 16:00, day from 13:00 to 13:03, and lab from 13:00 to 13:01. Each has one critical notice: Fire for bench (20 seconds), Gas for day (45) and Acid for lab (15). The display fetches every 20 seconds from 07:58:50.
- Right answer: Fire is spread through the shift. Without lab's stay, it's sent at 08:00, 10:40 and 13:20, and those times are free with it too. NOTES.md says that "repeats are spread through a stay, unless packing them together fits more in", and packing Fire fits nothing more in.
- What it did: it sent Fire at 08:00:00, 08:00:20 and 08:00:40, and never again. A worker who reaches the bench at 08:01 doesn't see it all day, and `/unplaced` is empty. The preview packed Fire like this on 38 of 1,500 screens with one or two drawn stays at about 13:00.

### For the owner to decide
README.md names both of these gaps. I tried them, and they could hurt someone.
- **A reply that never reaches the screen counts as shown.** A display made one fetch just before a 50-second stay, and hung up without reading the reply. The crew became `had_chance` for a critical notice, and `/unplaced` was empty. Should a display confirm what it played?
- **A newcomer with a leaver's id is never shown what the leaver acknowledged.** A crew's only worker acknowledged a critical notice and was removed. Someone with another name and badge was saved under that id, with no warning. The crew read `acknowledged`, and nothing was planned for its next stay. Should a removed id be refused?

### What I tried
Everything ran on the built server, with that process's clock shifted to let time pass. I found nothing more in these:
- 7,580 drawn screens, with crews alone, handing over or overlapping, and a fetch every 20 seconds. Rule 9 held, and no stay lost its only showing of a notice to a repeat. On 7,654 more that were nearly full and had a complete forecast, every required showing was sent.
- 270 days of four crews' patterns in New York, through both clock changes, with swipes, corrections, withdrawals, moves of workers, missed fetches and 27 kills. The stays, and each week's `/unplaced` and `/missed`, agreed with my own record.
- Data saved by the builds at 4c9d463, 74b544b and 32c5eae. The lists, reports and preview were the same after the upgrade, and a correction could be saved.
- A disk that refuses writes, by a limit on file size. Writes and fetches got 507, nothing that had been accepted was lost, and patterns caught up afterward.
- Each data file but the reserves cut short, overwritten in the middle or removed. The server either refused to start or still had the latest text and all its stays. A second server on the same folder was refused.
- 1,600 guessed badges from 16 callers at once, of which just 500 were tried. A real badge then got 429, as README.md says.
- 100 fetches at once on a screen with 300 stays and 200 notices. They took 14 seconds and 0.7 GB, one got 504, and another screen's fetches weren't held up.
- Odd zones, dates, times of day, field names and very long ids.

I didn't try a backup and restore, or a change to the zones' rules.
