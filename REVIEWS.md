# Reviews

## 2027-01-09, of 6cd593e
Everything below was seen in the built server. Numbers are seconds from 2026-11-02 07:00:00. Events are
at floor 12 going down, and `hall` sends the presses and `CANCEL`s. Car a left that landing with room at
-300, and every controller beats every 30 seconds. Nothing is lost unless it says so. A car closes with
a load of 10, or of 90 if it's "full".

### Bugs
**1. Someone who presses at an open car with room is counted as waiting, if a second car opens before the
first has closed.**
- Input: a opens at 0. A press at 10. b opens at 100 and closes at 110. a closes at 120.
- Right: one wait of 0:00, as it is without b. README.md says "If the doors were already open and the car
  had room, it takes no time", and rule 8 of NOTES.md that whoever got in isn't still waiting.
- Seen: a counted wait of 1:30, `answered by car b`.
- It can swallow the next wait too. a opens at 0, a press at 2, b opens at 8, a closes at 10, and b closes
  full at 18. A press at 40, and a opens at 200 and closes at 210. That should be 0:00 and 2:40. The
  program counts one wait of 3:18, `left behind by a full car once`, though a left with room at 10.

**2. With times in whole seconds, a press on another floor can turn a short wait into a very long one.**
- Input: a press at 0. At 40 the hall sends `PRESS 5 up` and then `PRESS 12 down lit`, and a opens at 40
  too. It closes full at 50. A press at 2980, and a opens at 3000 and closes at 3010.
- Right: 0:40 and 0:20 on floor 12. The button was still lit, so that press came before the opening, and
  floor 5 has no bearing on it. That's the answer without `PRESS 5 up`, or with the hall's two swapped.
- Seen: one counted wait of 50:00, `left behind by a full car once`.
- A closing goes wrong likewise. A press at 0, a opens at 40, and a press at 45. At 50 come `PRESS 5 up`,
  `PRESS 12 down lit` and a's closing with room. The rest is the same. The program counts a wait of 49:10
  that nobody had, in place of the 0:20.
- NOTES.md's two rules for ties disagree here, and README.md doesn't warn of it. It should be rare: it
  changed none of the 1,000 longest waits in four weeks of the demo, cut to whole seconds.

### For the owner to decide
These follow the written rules, but could mislead the committee. README.md doesn't list the first four
among what the rules can get wrong.
1. **A slip at an open car that leaves full is never put out.** a opens at 40, a press at 42, `CANCEL` at
   43, and a closes full at 50. A neighbor presses at 3000, and a opens at 3020. Their 0:20 is counted as
   49:38.
2. **A slip can move the thirds' means,** though rule 10 says that it moves no average. With waits on
   floors 2 to 6, one slip on floor 7 turned `middle 3-5`, at 1:13, into `middle 4-5`, at 1:40.
3. **A wait can go on through a car that came and went with room.** A press at 0, a opens at 300, and b at
   302. b closes at 310, and a full at 311. A press at 320 is answered at 500. That's one wait of 8:20, but
   5:00 and 3:00 if the closings' times are swapped.
4. **If the answering car breaks down or turns, pressing again starts afresh.** A press at 0, a opens at 300
   and sends `OUT` at 305, a press at 310, and b opens at 500. That's 5:00 and 3:10, and not 8:20.
5. **A slip just after a full car erases a finished wait,** with no star, and so moves the averages. A press
   at 0, and a opens at 600 and closes full at 610: a wait of 10:00. Add a press at 620 and `CANCEL` at 621,
   and all that's left is `Calls taken back: 1`. So it is for a press at 0, another at 600 and `CANCEL` at
   602, which is question 2 in NOTES.md.
6. **Guesses about who's waiting can be far out.**
   - A wait of 0:30 whose car left full became 120:20, at a `lit` press two hours later. A `CANCEL` in
     between made no difference.
   - A call that's forgotten with no `CANCEL` also gave 120:20, and a slip whose `CANCEL` came from another
     controller in the same second gave 50:20.
   - A press 31 seconds after a `CANCEL` made a wait of 10:50 into 0:19 and a canceled call.
   - A press at a car that turns gave 0:00 with no press after it, and 4:58 with a neighbor's.
   - Beside a car that stood open, a wait was counted as two, and a third car made another too long.
7. **A lost record can still leave a wrong wait in the averages.**
   - With b out, its opening and closing lost, and then a restart, 0:20 and 0:20 were counted as 50:20, and
     `GAPS` showed none. An `OUT` from the hall hid a lost first press in the same way.
   - A lost `lit` press after a full car made 6:40 into 0:30. A lost press between two `CANCEL`s made 1:40
     into 0:38. A lost opening of a car that then turned made 0:00 into 5:00.
8. **Good records can be refused or set aside.**
   - Around a controller's restart, shuffled records got `conflict` in some stories, and changed the
     figures. They were saved when sent again later, but README.md doesn't tell a controller to do that.
   - If the hall's backlog of five days comes first, two days of the cars' get `late`.
   - One silent controller sets every later wait aside, while `GAPS` says `0 gaps`.
   - A car that's taken off the list while it's out is still named as a cause of later waits.

### Tried, with no other bug found
- The ticket's cases, odd commands, dates and record lines, wrong tokens and wrong signatures.
- 3,000 random stories of up to three cars, with outages, restarts and cancellations, each also shuffled
  with repeats, with one record lost, and settled and then restarted. Settling changed no report. I traced
  a sample of the other differences, and each was a limit that README.md names, or came from an extra
  press that wasn't marked `lit`.
- Eight senders at once through 196 kills of the server, a second server on the same data, journal files
  cut short, and data behind a link. No acknowledged record was lost, and a damaged journal was refused.
- A million unsettled records on 220 floors, with eight cars nearly always open. A report took 16 s, and
  six at once took 73 s. Records were still acknowledged at once, and memory stayed under 90 MB.
- Not tried: data from earlier releases, and forged replies.

## 2027-01-09, a second review, of d7d6b3e
The code is the same as above, and so is the way that inputs are written. Everything was seen in the built
server. This review looked where the first didn't, and its bugs are new ones.

### Bugs
**3. A wait vanishes or restarts, if a car that's stuck open goes out of service just after another has
come.**
- Input: a press at 0, and a opens at 40 and stays open. A press at 60. b opens at 300, a sends `OUT` at
  305, and b closes at 310.
- Right: 0:40 and 4:00, as it is with the `OUT` at 299. By README.md the caller got into a car that turns
  only if "no other is open to go that way", and b was. So by NOTES.md that press is a wait of its own.
- Seen: only 0:40, `pressed twice`. The 4:00 is in no column.
- Let b close full instead, with a press at 315, and open again at 500. The second wait should be 7:20,
  left behind once, as it is with the `OUT` at 299 or without the press at 0. The program counts 3:05 from
  the press at 315, with nobody left behind, against rule 2. It's the same if a goes idle at 305.

**4. Pressing again restarts the wait, if the full car reopens and then goes out of service or idle.**
- Input: a press at 0. a opens at 600, closes full at 610, opens again at 612 and sends `OUT` at 615. A
  press at 620, and b opens at 900 and closes at 910.
- Right: one wait of 15:00, left behind once. The press came 10 seconds after a full car had closed, and
  README.md says that no opening ends the wait in those seconds. NOTES.md says that a car that goes idle
  there "doesn't take whoever was left behind". It is 15:00 if a doesn't reopen, or if it's b that opens
  at 612 and sends `OUT`.
- Seen: 10:00 and 4:40, with nobody left behind. It's the same if a goes idle, even if the press is `lit`.

**5. A wait goes on past a full car, but loses that cause, if the car reopens beside another.**
- Input: a press at 0, a opens at 40, a press at 42, and b opens at 44. a closes full at 50, and opens
  again at 52. A press at 55. a closes at 58, and b at 60.
- Right: `left behind by a full car once`, by rule 7, since that's the only reason that the wait runs past
  44. That's what it says without b, or if a doesn't reopen.
- Seen: 0:55, with `no car went by, and none stopped elsewhere`, and 0% left behind in FLOORS.

### For the owner to decide
These follow the written rules, but could mislead the committee, and README.md doesn't list them among
what the rules can get wrong.

9. **A few lost records can reverse which floors seem worst.** A long wait is likelier to overlap a gap, so
   setting those aside, as SPEC.md asks, drops the worst waits first. The reports count what's left out,
   but don't say that the means are then too low. These are the means for the same 28 days of the demo,
   from `FLOORS hours=7-8 going=down`:

   | Records lost | Low | Middle | High | Waits set aside |
   |-|-|-|-|-|
   | none | 2:22 | 1:35 | 1:26 | none |
   | 0.1% | 1:54 | 1:29 | 1:24 | 10% |
   | 0.5% | 1:11 | 1:10 | 1:13 | 39% |
   | 2% | 0:36 | 0:43 | 0:48 | 80% |

10. **Whoever presses at an open car and then fills it is taken to be left behind,** with no time limit.
    A press at 0, a opens at 40, someone presses at 45 to hold the doors, and a closes at 50 with a load of
    80. A neighbor's press at 600 isn't marked `lit`, and a opens at 620. That's 10:20, for 0:40 and 0:20.
    - With times in whole seconds, that needs no extra press. A car that's parked at the floor opens in the
      same second as the first press, which is then taken to come after it. A press at 0.2, an opening at
      0.7, a full closing at 20 and the same neighbor give 0:01 and 0:20. With both at 0, they give 10:20.
11. **A car that's held for a house move can swallow or join up that floor's waits.** A press at -20, and a
    opens at 0 and stays until 3600. Five neighbors press at 600, 1200 and so on. b opens 2:00 after each,
    and closes full 10 seconds later. If a leaves with room, there's only its own 0:20. If it leaves full,
    there's one wait of 52:20. Without the press at -20, there are five of 2:00. If b has room each time,
    the first 2:00 is still lost.
12. **A car's name can decide a wait,** if a `CANCEL` has the same time as its record. A press at 0, the car
    opens at 40, a press at 48, and both `CANCEL` and a full closing at 50. A press at 3000 is answered at
    3020. For a car named `a` that's 0:20 and a call taken back. For one named `z` it's 50:20.
13. **Causes can be missed or doubled.**
    - Doors that shut and reopen at floor 5 every 18 seconds, for nearly two minutes, are six stops and no
      hold. A car that's held for ten minutes while it shows `idle` is one stop.
    - a opens at 40, a press at 42, and a closes full at 50, reopens at 52 and closes full at 58. With a
      press at 60, that caller is left behind twice. One who had pressed at 0 instead is left behind once.
14. **A press at the answering car shows as a second call,** with `no answer yet`, until that car closes.
15. **A repeated `OPEN` hides an open car too.** A press at 0 and a's opening at 40 are lost. A press at
    110, a sends `OPEN` again at 112, a press at 115, and a closes full at 120 and opens at 400. The 6:40 is
    counted as 4:50.

### Tried, with no other bug found
- Data from five earlier releases, back to the first, with 700 random stories each that were settled partway
  through. All of it opened, and settling the rest changed no report. Nine stories, all from the two oldest
  of those releases, mixed the old rules with the new. The last release refused today's data, and left it whole.
- 75,000 random stories of two or three cars, against a separate reckoning of each cause. Passings, stops,
  holds and time out of service always matched. Bugs 4 and 5 came from the shortest that differed otherwise.
- 75,000 stories in which every controller lost the same few seconds. Of 12,377 waits that were listed, 54
  were wrong. I read the 14 shortest, and each was 15 above, or a hidden car or lost `lit` press as in
  README.md.
- FLOORS, HOURS, GRID and the thirds under 400 random filters, against a separate reckoning, with basements
  and presses on the hour.
- Each data file cut short, removed or with a bit flipped, writes that fail, and the folder moved or replaced
  while in use. The server refused or gave the same reports, and lost nothing that it had acknowledged.
- 700 days of the demo with 2% lost, where each report took about a second or less. 200,000 records with one
  time, 8,000 restarts while out of service, replayed datagrams, and 51 commands from a half-closed connection.
- Not tried: forged replies, which README.md warns of, and backups.
