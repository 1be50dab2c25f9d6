# Reviews

## 2027-01-09, of 6cd593e
Everything below was seen in the built server. Numbers are seconds from 2026-11-02 07:00:00. Events are
at floor 12 going down, and `hall` sends the presses and `CANCEL`s. Car a left that landing with room at
-300, and every controller beats every 30 seconds. Nothing is lost unless it says so. A car closes with
a load of 10, or of 90 if it's "full".

### Bugs
**1. Someone who presses at an open car with room is counted as waiting, if a second car opens before the
first has closed.**
- Input: a opens at 0. A press at 10. b opens at 100 and closes at 110. a closes at 120.
- Right: one wait of 0:00, as it is without b. README.md says "If the doors were already open and the car
  had room, it takes no time", and rule 8 of NOTES.md that whoever got in isn't still waiting.
- Seen: a counted wait of 1:30, `answered by car b`.
- It can swallow the next wait too. a opens at 0, a press at 2, b opens at 8, a closes at 10, and b closes
  full at 18. A press at 40, and a opens at 200 and closes at 210. That should be 0:00 and 2:40. The
  program counts one wait of 3:18, `left behind by a full car once`, though a left with room at 10.

**2. With times in whole seconds, a press on another floor can turn a short wait into a very long one.**
- Input: a press at 0. At 40 the hall sends `PRESS 5 up` and then `PRESS 12 down lit`, and a opens at 40
  too. It closes full at 50. A press at 2980, and a opens at 3000 and closes at 3010.
- Right: 0:40 and 0:20 on floor 12. The button was still lit, so that press came before the opening, and
  floor 5 has no bearing on it. That's the answer without `PRESS 5 up`, or with the hall's two swapped.
- Seen: one counted wait of 50:00, `left behind by a full car once`.
- A closing goes wrong likewise. A press at 0, a opens at 40, and a press at 45. At 50 come `PRESS 5 up`,
  `PRESS 12 down lit` and a's closing with room. The rest is the same. The program counts a wait of 49:10
  that nobody had, in place of the 0:20.
- NOTES.md's two rules for ties disagree here, and README.md doesn't warn of it. It should be rare: it
  changed none of the 1,000 longest waits in four weeks of the demo, cut to whole seconds.

### For the owner to decide
These follow the written rules, but could mislead the committee. README.md doesn't list the first four
among what the rules can get wrong.
1. **A slip at an open car that leaves full is never put out.** a opens at 40, a press at 42, `CANCEL` at
   43, and a closes full at 50. A neighbor presses at 3000, and a opens at 3020. Their 0:20 is counted as
   49:38.
2. **A slip can move the thirds' means,** though rule 10 says that it moves no average. With waits on
   floors 2 to 6, one slip on floor 7 turned `middle 3-5`, at 1:13, into `middle 4-5`, at 1:40.
3. **A wait can go on through a car that came and went with room.** A press at 0, a opens at 300, and b at
   302. b closes at 310, and a full at 311. A press at 320 is answered at 500. That's one wait of 8:20, but
   5:00 and 3:00 if the closings' times are swapped.
4. **If the answering car breaks down or turns, pressing again starts afresh.** A press at 0, a opens at 300
   and sends `OUT` at 305, a press at 310, and b opens at 500. That's 5:00 and 3:10, and not 8:20.
5. **A slip just after a full car erases a finished wait,** with no star, and so moves the averages. A press
   at 0, and a opens at 600 and closes full at 610: a wait of 10:00. Add a press at 620 and `CANCEL` at 621,
   and all that's left is `Calls taken back: 1`. So it is for a press at 0, another at 600 and `CANCEL` at
   602, which is question 2 in NOTES.md.
6. **Guesses about who's waiting can be far out.**
   - A wait of 0:30 whose car left full became 120:20, at a `lit` press two hours later. A `CANCEL` in
     between made no difference.
   - A call that's forgotten with no `CANCEL` also gave 120:20, and a slip whose `CANCEL` came from another
     controller in the same second gave 50:20.
   - A press 31 seconds after a `CANCEL` made a wait of 10:50 into 0:19 and a canceled call.
   - A press at a car that turns gave 0:00 with no press after it, and 4:58 with a neighbor's.
   - Beside a car that stood open, a wait was counted as two, and a third car made another too long.
7. **A lost record can still leave a wrong wait in the averages.**
   - With b out, its opening and closing lost, and then a restart, 0:20 and 0:20 were counted as 50:20, and
     `GAPS` showed none. An `OUT` from the hall hid a lost first press in the same way.
   - A lost `lit` press after a full car made 6:40 into 0:30. A lost press between two `CANCEL`s made 1:40
     into 0:38. A lost opening of a car that then turned made 0:00 into 5:00.
8. **Good records can be refused or set aside.**
   - Around a controller's restart, shuffled records got `conflict` in some stories, and changed the
     figures. They were saved when sent again later, but README.md doesn't tell a controller to do that.
   - If the hall's backlog of five days comes first, two days of the cars' get `late`.
   - One silent controller sets every later wait aside, while `GAPS` says `0 gaps`.
   - A car that's taken off the list while it's out is still named as a cause of later waits.

### Tried, with no other bug found
- The ticket's cases, odd commands, dates and record lines, wrong tokens and wrong signatures.
- 3,000 random stories of up to three cars, with outages, restarts and cancellations, each also shuffled
  with repeats, with one record lost, and settled and then restarted. Settling changed no report. I traced
  a sample of the other differences, and each was a limit that README.md names, or came from an extra
  press that wasn't marked `lit`.
- Eight senders at once through 196 kills of the server, a second server on the same data, journal files
  cut short, and data behind a link. No acknowledged record was lost, and a damaged journal was refused.
- A million unsettled records on 220 floors, with eight cars nearly always open. A report took 16 s, and
  six at once took 73 s. Records were still acknowledged at once, and memory stayed under 90 MB.
- Not tried: data from earlier releases, and forged replies.
