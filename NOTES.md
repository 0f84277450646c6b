# Notes

## Rules that must always hold
1. While drift stays within its stated bound, a call spans the neighbor's listening moment, and an
   aimed call is no longer than drift makes it have to be.
2. A station is awake at each of its listening moments, and its answers report them truly.
3. An urgent reading (an alarm) is never held back for batching.
4. Routine readings can't keep an alarm from arriving, and a backlog of them never makes a relay
   refuse one or a sender pause one. Rule 7 outranks this when numbers run out, as "Moves" says below.
5. Refused alarms can't keep another neighbor's routine readings from their turn.
6. A sender drops a reading only once its neighbor has queued it or given it to its host. It never
   gives up on a lost or full neighbor that has readings waiting.
7. A station takes each reading from a sender only once, unless it has restarted or forgotten that
   sender. A new reading is never mistaken for a repeat, even after a move or a restart.
8. After a move, each reading that was waiting is still waiting, unchanged, for exactly one of the
   two neighbors, and those of a kind keep their order.
9. Sleeping, listening and sending times add up exactly to the elapsed time.
10. One battery lasts the winter.
11. Over any stretch of the station's clock, failed tries to lost neighbors take at most that
    stretch's share of the allowance, plus one day's, plus one try for each neighbor. From becoming
    lost until its next receipt, a neighbor gets at most one extra try outside that, whatever is
    queued, moved or relayed. The allowance never holds back a neighbor that isn't lost.
12. However long a caller goes on calling without sending a batch, it costs the station only a few
    answers at each listening moment.
13. Nothing that's heard on the air can crash a station, and it only allocates when it starts.

## Other rules
### Aiming
- Heat above 25 °C widens the aim as cold does. A harsher temperature that's reported during a call
  lengthens a sweep, and turns an aimed call into a sweep. `calls` counts a call as what it was at its
  first frame.
- A call sweeps a whole period if the rhythm is unknown, if drift has made aiming no shorter, or if
  the station was too late for its aim.
- Three unanswered calls in a row forget a rhythm. It takes one more for each whole 10 seconds of its
  period, if it's under a day old and the longest pause for what's waiting is longer than that period.
- An answer whose period is longer than `longest_period` is ignored, except that the batch follows it.

### Batches and turns
- Each hold is cut by a random part of up to a sixteenth. Routine readings are due at once when the
  host's fill half the capacity, or those from others fill half the relay room.
- Readings of a kind are sent in order, and a full queue never drops an old one for a new one.
- Alarms get the first places in a frame, and routine readings fill the rest. A kind that's pausing
  after a refusal only fills the spare places in the other's batches.
- From when a batch with an alarm has had no receipt until that neighbor's next receipt, no batch for
  it has both kinds.
- Neighbors that are due take turns: those with alarms first, and among them the one whose last turn
  was longest ago. While the station waits for that one to wake, it calls any other that could have had
  the turn, if there's time for the call and one batch. If that runs long, it sweeps for the first.
- Alarms for a neighbor that's full for alarms go ahead of another's routine readings only once. So do
  those that wait for the allowance, if the other neighbor is lost too.
- An alarm that's due cuts a routine delivery short, whether the station is sending it or taking it,
  unless the alarm's neighbor is full for alarms.

### Tries and pauses
- A station listens before each call. If it hears anything, it pauses for up to a period, and that's
  no try.
- A call with no answer, or a batch with no receipt, is followed by a random pause. Its limit starts
  at two periods and doubles, up to the longest pause for what's waiting. An answer shortens the limit,
  and a receipt resets it.
- A refusal is followed by such a pause for that kind alone, whose limit starts afresh once any of
  that kind is confirmed. However short it is, that kind causes no further batch in the same try. A new
  reading doesn't end it, and being refused again in the other kind's batches doesn't lengthen it.
- An alarm ends the pause after a try if it's the only one waiting for that neighbor, even if it was
  moved there. An extra try that it earns during another follows right after that. If the alarms all
  move away before the extra try begins, it's kept for a later one.
- A failed try is charged to the allowance if the neighbor was lost when it began, so the ninth is
  the first. It costs the time from listening for quiet until giving up, even if the host was late.
  That neighbor then waits until the allowance has paid for that try and all earlier ones. A station
  starts with a day's allowance saved.

### Answering and relaying
- A station answers any address, but not from its own call's first frame until its last receipt, or
  while it owes a reply. At each listening moment, a caller gets at most three answers that bring no
  batch, and at most three callers get such answers.
- A relay passes readings to its uplink even if they came from there. Of each kind in a batch, it
  takes the oldest that fit, and that's a receipt even if it takes none.
- A station forgets the sender whose last batch was longest ago. A batch counts even if it's refused.

### Moves
- A moved reading frees the room that it had, joins the end of its new queue, and is held afresh. It
  counts as not refused until its new neighbor refuses it.
- A move calls off a call that hasn't begun, if what's left isn't due. One that has begun runs on. If
  that's answered and no batch is left to send, it's no failure, but is charged as if it were.
- A receipt for readings that have moved only drops those that stayed, but still finds a lost neighbor.
- A reading that's moved out of an unconfirmed batch uses up a number, and each kind has 245 to spare.
  A batch needs one for each reading and holds ten, so once moves have used over 235, batches have
  fewer of that kind, and at 245 they have none. The numbers come back with a receipt, or with the next
  answer once no reading from an unconfirmed batch is left.
