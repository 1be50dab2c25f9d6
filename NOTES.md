# Notes
README.md explains the words that are used here.

## Rules that must always hold
1. My call is answered only by a car that opens at my floor to go my way.
2. Pressing again never restarts my wait, however many full cars leave me behind. Once my call has been
   canceled or taken back, by README.md's rules, the next press begins a new one. A press at a stuck car
   stays an extra one of that car's wait if a second has left before it turns, so it begins no wait of mine.
3. A wait that overlaps missing records is counted separately, and moves no average. A skipped number is
   always missing, but the silence of a car that has said it's out of service isn't.
4. Every call is counted exactly once, in just one of `service=full` and `service=short`, in whatever order
   the records arrive and however often. So none is both canceled and taken back, and neither moves an average.
5. A record that the server has acknowledged is never lost.
6. Only the controllers can add records, and only the committee can read when people come and go.
7. A wait's causes are what the cars did between its first press and its answer: all of that, and
   nothing else.
8. If I got into a car, by README.md's rules, I'm not counted as still waiting.
9. A call that has been settled never changes.
10. The hall's presses on other floors never change my wait's length.
11. For a call that's waiting, with no car open for it and no turn, what `HELP` says of canceled calls and
    of those that are taken back is what the reports do. It's a short guide, and README.md has the exceptions.

## Other rules
### When a call is watched
- A wait is watched until its car has left, and for 30 seconds more if that was full. That goes for each car that
  follows a full one too. It stops sooner if the wait is over, because another car has answered a later wait or
  has left with room after a full one. One whose car is still open is judged up to its answer, and again when
  that car leaves.
- A wait is also watched for the 30 seconds after its caller got into a car that turned, at least until the turn
  if that parts it from the answering car's wait, and throughout if a late `lit` press carries it on.
- A first press looks like an extra one if the button was lit, a car was open, or in the last 30 seconds a full one
  had left or a `CANCEL` had found no call. The wait is then watched from the opening of the last car that emptied
  the landing, by leaving with room when no other was open. A car whose opening was lost makes the press look
  like that only if it closes there before the wait is over.
- A wait that begins within 30 seconds after a call was taken back at once, with no opening in between, is watched
  from as early as that call was.
- A call with no answer is set aside for a gap since its watch began, or if a controller that's in service is two
  minutes behind the newest record.
- The gap before a car's first record, or across its restart, can last until a closing like any other, and such a
  gap goes on through later ones. A restart after an `OUT` is no gap, so it can't.

### Full cars, and cars that are open together
- A wait is a button's, so several people on one landing make one, and someone who walks into an open car without
  pressing makes none. A newcomer who presses just after a full car has left carries on that wait.
- Each car that leaves the landing full during a wait has left the caller behind. So has the car that opened for
  them and left full, even if they had just walked into another beside it. A full car that opens again within 30
  seconds, before any press and before another has opened or left full, leaves them behind only once.
- A car that was already open beside a full one follows the same rules as one that opens in the 30 seconds after
  it. If either turns, it doesn't take whoever was left behind, and adds no time.
- If someone presses while the car that followed a full one stands open, and a third car opens, the third answers
  their first wait, however the second then leaves. But if the second had opened before the full one, and the
  press is over 30 seconds after that left, it's a new wait.
- A full car that opens again for a lit button answers it. If it then turns, the answer stands, unless a press
  followed that opening within 30 seconds of the full closing.
- A press while the answering car stands open is an extra one. If a second car opens for it, or was open too and
  leaves with room, that car answers the wait if the first leaves full. It's a wait of its own only if the first is
  silent, or another car has already left with room while it stood there, or the first turns and the caller isn't
  taken to have got into it.
- A silent car doesn't count as open beside one that turns, or at a `CANCEL`. Nor does it keep a `lit` press from
  carrying on a wait, unless it has been heard from since the full car left. But a silent second car still counts
  as open when the first closes with room or turns. One that has closed or turned doesn't, even if it has opened
  again, unless that was for a later press.
- For the 30 seconds after a car has turned, a press that was made at it shows as a call with no answer.
- A `lit` press that carries on no wait begins one. It can't bring back a canceled call.

### `CANCEL` and `OUT`
- A `CANCEL` finds no call if the last one has been answered, canceled or taken back, or if its caller is taken to
  have got into a car that turned. That includes the 30 seconds after the turn, unless a press has shown otherwise.
- While an earlier wait is kept for a car that has gone silent there or lost a record, a press may still turn out to
  be an extra one. So a `CANCEL` within 3 seconds of it keeps its 30 seconds, and the call is then taken back,
  unless that press has carried on the wait.
- A press or a `CANCEL` from a car that's out doesn't end its outage, and the silence after one is still silence
  after the `OUT`, unless the car has skipped a number or restarted in between.
- A closing that's a car's first move after an `OUT` is an idle car's, and takes or leaves nobody.
- An outage that takes up none of a wait's time isn't its cause, though it can put it in `service=short`. A
  canceled call is in that only for an outage that began before its first `CANCEL`.

### Held doors
- A wait's causes give only its longest hold, and only the part of it that overlaps the wait. A hold that goes on
  while the caller is being left behind is one hold. Doors that are open for the caller aren't a hold, and nor
  are a silent car's.
- A car that changes its direction with its doors open has made one stop, and its hold goes on. The 20 seconds
  begin afresh if it has been idle.

### Records and settling
- Of records that have the same time, a press of a lit button is taken first, then the cars' records, `OUT` and
  `CANCEL` by name, and then a press that lights a button. One controller's records keep their order, except that a
  press or a `CANCEL` doesn't wait for its beats or its other buttons' records. That order also decides whether a
  car was out at a press, or before an answer.
- A restart is seen only in a controller's numbers, since a record doesn't say which start it's from.
- A call is settled three days behind the newest record, or sooner if over a million records are unsettled. But
  a wait that a `lit` press could still carry on isn't settled until its landing's next press or opening is.
- A call is settled by the controllers that are listed then, so adding or removing a `--controller` affects the last
  three days. Take a car off the list if it has fallen silent with no `OUT`. One that has sent `OUT` should stay on
  it, or its outage can't end.
- A `CANCEL` that was settled before the server took calls back takes none, even if its 30 seconds weren't over.

### Reports
- A wait belongs to the day and the hour of its first press. An outage that ends at midnight doesn't overlap the
  new day.
- The thirds divide the floors above the first that had calls in the report. The middle takes any that are left
  over. With fewer than three such floors, there are no thirds.
- The median and the 90% figure are waits that really happened: the shortest that at least that share don't exceed.
- Of two equally long waits, the earlier ranks first. Outages that are as long and as early are listed by car.
- A wrong first line, a line of over 1,024 bytes or ten idle minutes closes a committee's connection.
