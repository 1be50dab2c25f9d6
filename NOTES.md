# Notes

## Rules that must always hold
1. My call is answered only by a car that opens at my floor to go my way.
2. Pressing again never restarts my wait, however many full cars leave me behind. Once my call has been
   canceled or taken back, by README.md's rules, the next press begins a new one. A press at a stuck car
   stays an extra one of that car's wait if a second has left before it turns, so it begins no wait of mine.
3. A wait that overlaps missing records is counted separately, and moves no average.
4. Every call is counted exactly once, in just one of `service=full` and `service=short`, in whatever
   order the records arrive and however often.
5. A record that the server has acknowledged is never lost.
6. Only the controllers can add records, and only the committee can read when people come and go.
7. A wait's causes are what the cars did between its first press and its answer: all of that, and
   nothing else.
8. If I got into a car, by README.md's rules, I'm not counted as still waiting.
9. A car that has said it's out of service sets no wait aside by its silence, but a skipped number
   still does.
10. A call that's canceled or taken back moves no average, and none is counted as both.
11. A call that has been settled reads as it did before.
12. The hall's presses on other floors never change my wait's length.
13. For a call that's waiting, with no car open for it and no turn, what `HELP` says of canceled calls and
    of those that are taken back is what the reports do. It's a short guide, and README.md has the exceptions.

## Other rules
- A newcomer who presses just after a full car has left can't be told from someone who was left
  behind, and carries on that wait.
- A lost record beside a wait could make it look short. So a wait is also set aside for a gap in the
  30 seconds before it, or before its car has left, or in the 30 seconds after that if the car was
  full. That goes for each car that follows a full one too. If its first known press looks like an
  extra one (the button was lit, a car was open, or in the last 30 seconds a full one had left or a
  `CANCEL` had found no call), any gap counts since a car last emptied that landing, by leaving with
  room when no other was open, and while that car stood open. A car whose opening was lost makes the
  press look like that only if it closes there before the wait is over.
- A `CANCEL` finds no call if the last one has been answered, canceled or taken back, or if its caller
  is taken to have got into a car that turned.
- A lost record could make an extra press look like a slip. So a wait that begins within 30 seconds
  after a call was taken back at once, with no opening in between, is watched from as early as that
  call was.
- A wait is watched only until it's over, which is before its car has left if another answers a later
  wait, or leaves with room after a full one. One whose car is still open is judged by the records up
  to its answer, and again when that car leaves.
- A gap that lasts until a closing is a gap like any other. That includes the one before a car's first
  record or across its restart, and it goes on through later gaps. It sets aside a call with no answer
  too, but a closing that arrives after a wait has been settled doesn't change that wait.
- If the elevator forgets a call and sends no `CANCEL`, the wait runs until the next opening that can
  answer it, however long that takes.
- The wire format and the thresholds are the ones in README.md.
- Of records that have the same time, a press of a lit button is taken first, then the cars' records,
  `OUT` and `CANCEL` by name, and then a press that lights a button. One controller's records keep
  their order, except that a press or a `CANCEL` doesn't wait for its beats or its other buttons'
  records. That order also decides whether a car was out at a press, or before an answer.
- A wait belongs to the day and the hour of its first press. It's the wait of a button, so several
  people on one landing make one wait, and someone who walks into an open car makes none.
- The thirds divide the floors above the first that had calls in the report. The middle takes any that
  are left over. With fewer than three such floors, there are no thirds.
- The median and the 90% figure are waits that really happened: the shortest that at least that share
  don't exceed. Of two equally long waits, the earlier ranks first.
- The newest waits count under missing records until every controller has sent a later record, or is
  out of service. So do the newest calls that were canceled or taken back.
- A call with no answer counts under missing records if there's a gap since it was pressed, or if a
  controller that's in service is two minutes behind the newest record.
- A wait is settled three days behind the newest record, or sooner if over a million records are
  unsettled. It's judged by the controllers that are listed then, and never changes. So adding or
  removing a `--controller` affects the last three days. But a wait that a `lit` press could still
  carry on isn't settled until its landing's next press or opening is.
- One controller that falls silent with no `OUT` sets every wait aside, and for good after three days.
  So take such a car off the list. One that has sent `OUT` should stay on it, or its outage can't end.
- If records are held up for over three days, a controller whose backlog falls that far behind another's
  gets `late`, and those waits are set aside.
- A press or a `CANCEL` from a car that's out doesn't end its outage, and the silence after one is still
  silence after the `OUT`, unless the car has skipped a number or restarted in between.
- A restart after an `OUT` is no gap, so it doesn't last until a closing. Nor does a gap that has an
  `OUT` before the closing. A `CANCEL` is left aside there, like a press.
- A closing that's a car's first move after an `OUT` is an idle car's, and takes or leaves nobody.
- An outage that takes up none of a wait's time isn't its cause, though it can put it in
  `service=short`. A canceled call is in that only for an outage that began before its first `CANCEL`.
- An outage that ends at midnight doesn't overlap the new day. Of two that are as long and as early,
  `OUTAGES` lists the cars by name.
- A `CANCEL` in the 30 seconds after a car has turned changes nothing, unless a press has already shown
  that the caller didn't get in. A `lit` press can't bring back a canceled call.
- A press may still turn out to be an extra one while the wait before it is kept for a car that has gone
  silent there or lost a record. So a `CANCEL` within 3 seconds of it keeps its 30 seconds. The call is
  then taken back, unless that press has carried on the wait.
- A `CANCEL` that was settled before the server took calls back takes none, even if its 30 seconds weren't
  over.
- A wait's causes give only its longest hold, and only the part of it that overlaps the wait. A hold
  that goes on while the caller is being left behind is one hold. Doors that are open for the caller
  aren't a hold, and nor are those of a car that's been silent for five minutes.
- A car that changes its direction with its doors open has made one stop, and its hold goes on. The 20
  seconds begin afresh if it has been idle.
- Each car that leaves the landing full during a wait has left the caller behind. So has the car that
  opened for them and left full, even if they had just walked into another beside it. A second full car
  that opens again, and then turns, isn't counted.
- A car that was already open beside a full one follows the same rules as one that opens in the 30
  seconds after it. A car that turns round or goes idle there doesn't take whoever was left behind,
  and adds no time.
- If a full car leaves beside one that had opened before it, someone presses over 30 seconds later and
  a third car opens for them, that's a new wait, even if the one that stood there then leaves full.
- If someone presses while the car that followed a full one stands open, and a third car opens, the
  third answers their first wait, however the second then leaves.
- A car that has been silent for five minutes doesn't count as open beside one that turns, or at a
  `CANCEL`. Nor does it keep a `lit` press from carrying on a wait, unless it has been heard from since
  the full car left.
- A wait that's been counted can go on after all, at a late press marked `lit`. It's then watched for
  gaps throughout. Any other `lit` press can begin a wait.
- For the 30 seconds after a car has turned, a press that was made at it shows as a call with no
  answer. If the caller got in, their wait is watched for gaps until those seconds are over.
- A full car that opens again within 30 seconds, before any press and before another has opened or
  left full, leaves the caller behind only once.
- A full car that opens again for a lit button answers it. If it then turns, a press after that opening
  and within 30 seconds of the full closing still carries on the wait. With no such press, the answer stands.
- A press while the answering car stands open is an extra one. If a second car opens for it, or was
  open too and leaves with room, that car answers the wait if the first leaves full. It's a wait of
  its own only if the first has been silent for five minutes, or another car has already left with
  room while it stood there, or the first turns and the caller isn't taken to have got into it.
- A second car that has gone silent still counts as open when the first closes with room or turns. One
  that has closed or turned doesn't, even if it has opened again, unless that was for a later press.
- A wait that's parted from the answering car's at a turn is watched for gaps at least until that turn.
- A record doesn't say which start of its controller it's from, so a restart is seen only in the
  numbers.
- The server's replies to the controllers aren't signed.
- A wrong first line, a line of over 1,024 bytes or ten idle minutes closes a committee's connection.
