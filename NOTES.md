# Notes

## Open questions
- Is it right that long periods make an alarm slower after its neighbor restarts? It takes about
  4 hours with a period of 5 minutes, even on a clear link. Forgetting the rhythm sooner lets senders
  that can't hear each other jam their collector.

## Rules that must always hold
1. While drift stays within its stated bound, a call spans the neighbor's listening moment.
2. An aimed call is no longer than drift makes it have to be.
3. An urgent reading is never held back for batching.
4. A sender drops a reading only once its neighbor has queued it or given it to its host.
5. Sleeping, listening and sending times add up exactly to the elapsed time.
6. One battery lasts the winter.
7. Nothing that's heard on the air can crash a station.
8. A station is awake at each of its listening moments, and its answers report them truly.
9. Over any stretch of the station's clock, failed tries to lost neighbors take at most that
   stretch's share of the allowance, plus one day's, plus one try for each neighbor. From becoming
   lost until its next receipt, a neighbor gets at most one try outside that, whatever is queued,
   moved or relayed.
10. The allowance never holds back a reading for a neighbor that isn't lost.
11. A station never gives up on a lost neighbor that has readings waiting, or on a full one.
12. A station takes each reading from a sender only once, unless it has restarted or forgotten that
    sender. A new reading is never mistaken for a repeat, even after a move or a restart.
13. A backlog of routine readings never makes a relay refuse an alarm, or a sender pause one.
14. A station only allocates when it starts.
15. After a move, each reading that was waiting is still waiting, unchanged, for exactly one of the
    two neighbors.
16. The readings of a kind that move keep their order.
17. However long a caller goes on calling without sending a batch, it costs the station only a few
    answers at each listening moment.
18. Routine readings can't keep an alarm from arriving. Rule 12 outranks this once moves have taken
    245 alarms from unconfirmed batches, as below.
19. Refused alarms can't keep another neighbor's routine readings from their turn.

## Other rules
- The aim uses the harshest temperature since the neighbor last answered, even if it's milder now.
  Heat above 25 °C widens it as cold does.
- A call sweeps a whole period if the rhythm is unknown, if drift has made aiming no shorter, or if
  the station was too late for its aim.
- Three unanswered calls in a row forget a rhythm. It takes one more for each whole 10 seconds of its
  period, if it's under a day old and the longest pause for what's waiting is longer than that period.
  So a neighbor that has restarted can count as lost before it's found.
- An answer whose period is longer than `longest_period` is followed by the batch. It teaches no
  rhythm, and lengthens no pause or sweep. A known rhythm and its count of unanswered calls stay.
- A harsher temperature that's reported during a call lengthens a sweep, and turns an aimed call
  into a sweep, since a wider aim would have had to start earlier. `calls` counts a call as what it
  was at its first frame.
- Routine readings are due once the oldest has waited the hold, less a random part of up to a
  sixteenth. They're due at once when the host's fill half the capacity, or those from others fill
  half the relay room. They also go along with any urgent reading.
- From when a batch with an alarm has had no receipt until that neighbor's next receipt, no batch for
  it has both kinds. If its alarms are pausing after a refusal, routine readings go without them.
- Each neighbor has one queue for urgent readings and one for routine ones. A full queue refuses the
  new reading, and never drops an old one. Readings of one kind are sent in order.
- A try is a call and the batches that follow it. It fails if it gets no receipt at all, and giving
  way to a busy channel is no try. Eight failed tries in a row make a neighbor lost, until a receipt.
- A move calls off a call that hasn't begun, if what's left isn't due. One that has begun runs on. If
  that's answered and no batch is left to send, it's no failure, but is charged as if it were.
- A receipt for readings that have moved counts as any other, but only drops those that stayed.
- A call with no answer, or a batch with no receipt, is followed by a random pause. Its limit starts
  at two periods and doubles, up to 2 hours by default. An answer shortens the limit, and a receipt
  resets it.
- A failed try is charged to the allowance if the neighbor was lost when it began, so the ninth is
  the first. It costs the time from listening for quiet until giving up, even if the host was late.
  That neighbor then waits until the allowance has paid for that try and all earlier ones, so lost
  neighbors share it try by try. A station starts with a day's allowance saved.
- An urgent reading ends a pause if it's the only urgent one waiting for that neighbor. If that one is
  lost and hasn't had its try outside the allowance, it gets it, at once or right after a try that's
  under way. A moved one only ends the pause. If a neighbor's alarms all move away before that try
  begins, it's kept for a later alarm.
- A station listens before each call. If it hears anything, it pauses for up to a period.
- Neighbors that are due take turns: those with urgent readings first, and among them the one whose
  last turn was longest ago. While the station waits for that one to wake, it calls any other that
  could have had the turn, if there's time for the call and one batch. If that runs long, it sweeps
  for the one whose turn it is.
- A lost neighbor's routine readings only let an alarm for another lost neighbor go ahead once.
- Any neighbor's routine readings only let alarms for one that's full for alarms go ahead once. Those
  alarms don't cut short a routine delivery either, whether the station is sending it or taking it.
- A station doesn't answer others from its call's first frame until its last receipt, or while it
  owes a reply. Otherwise it answers any address, but at each listening moment, a caller gets at most
  three answers that bring no batch, and at most three callers get such answers.
- A reading is confirmed as soon as `hear` has returned it, so from then on it's the host's to keep.
- A relay queues all that it takes for its uplink, even if it came from the uplink. Of each kind in a
  batch, it takes the oldest that fit, and refuses the rest. That's a receipt even if it takes none.
- A refusal is followed by a random pause for that kind alone. Its limit starts at two periods and
  doubles, up to that kind's longest pause, and starts afresh once any of that kind is confirmed.
  However short the pause, that kind causes no further batch in the same try.
- Readings that are pausing fill the spare places in the other kind's batches. If they're all refused
  again there, their pause stays as it was. A new reading of either kind doesn't end it.
- Moves can take 245 readings of a kind from a neighbor's unconfirmed batches, while always leaving it
  some. Then no more of that kind are sent until a receipt comes for those that were left.
- A station remembers the senders whose last batches were the latest, even if it refused those.
- Queues, rhythms and senders are only in memory, so a restart loses them.
