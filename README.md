# wakeup

A low-power link layer for snow stations that have to last a winter on one battery. Each station
listens for about 5 ms every 4 seconds. A sender repeats a short call until its neighbor answers,
learns the neighbor's rhythm from the answer, and aims the next call just ahead of it. The aim widens
with elapsed time and with cold. Routine readings share one wake-up, and urgent ones go at once.
A station can relay for others, and neither drops nor repeats their readings.

    caller   (listens)  call  call  call          batch           batch
    callee                    (wakes)     answer         receipt         receipt

## Try it
`stet build demo/main.stet -o tmp/demo && tmp/demo` simulates 180 days in four ways, which takes
about 20 seconds. Ridge and Gully report through Saddle to Valley, with a reading every 10 minutes.
It ends with what each radio used:

    mAh                        Valley     Saddle      Ridge      Gully
    aimed and batched            39.1       42.5       45.9       47.1
    not aimed                    42.9      103.1      100.5      101.3
    not batched                  40.4       46.0       46.9       48.0
    neither                      44.0      620.3      552.9      551.7

## Use it
Add the package to your program with `stet add PATH snow/wakeup`, where PATH is this folder.

```stet
import snow/wakeup { Reading, Station }
import snow/wakeup/simulation { Scenario, Site }

fn main() {
  // Station 7 sends to station 1. Its clock reads 0s, and it's -10 °C.
  var station = Station.new(7, [1], 0s, -10)
  slide = Reading { station: 7, sensor: 2, taken_at: 0, value: 1, is_urgent: true }
  station.queue(0s, 1, slide)
  match station.next(0s) {
    :sleep(until) => Console.print("turn the radio off until {until}")
    :listen(until) => Console.print("listen until {until}")
    :send(frame) => Console.print("send {frame.bytes().size} bytes")
  }

  // What would that station use in a week?
  sites = [Site { address: 7, sends_to: 1 }, Site { address: 1 }]
  report = simulation.run(Scenario { sites, length: 24h * 7 })
  Console.print("{report.sites[0].meter.milliamp_hours().to_fixed(1)} mAh")
}
```

A Station has no clock or radio of its own. Your loop tells it the time and what was heard, and does
what it says. [examples/firmware.stet](examples/firmware.stet) is a relay's whole loop.

| Call | What it does |
|-|-|
| `next(now)` | Says whether to sleep, listen or send. Call it when that ends, and after any other call, but never during a send. |
| `hear(now, bytes)` | Takes a frame that has just ended, and returns the new readings in it. A relay queues them itself, and returns none. Pass a damaged frame as no bytes. |
| `queue(now, to, reading)` | Keeps a reading until that neighbor confirms it. It fails if your own readings of that kind fill the `capacity`. |
| `move(now, from, to)` | Moves what's waiting for one neighbor to another, as far as it fits, and returns how many readings moved. |
| `set_temperature(celsius)` | Widens the aim for the cold, even during a call. Call it with each measurement. |
| `meter`, `calls`, `waiting(to)` | Time and energy by mode, calls made and missed, and readings still to send. |
| `is_lost(to)` | Whether eight tries in a row have had no receipt. It stays lost until its next receipt. |
| `is_full(to, kind)` | Whether its latest receipt for a batch with that kind, `:urgent` or `:routine`, refused any of it, and some of that kind still waits. |

`Station.new` also takes [Settings](src/settings.stet): the period, the hold, the allowance, the
[bound on drift](src/drift.stet), the [radio's speed and latency](src/radio.stet) and more.
[src/frame.stet](src/frame.stet) gives the bytes on the air. A frame is at most 130 bytes long. Stations
from before relays were added can't exchange readings with these, so update them all together.

- The clock must never go back, and the radio must act within `latency` of each alarm and frame.
  That and a frame's airtime are by the station's clock, so leave a little room in `latency`.
- When one listen follows another, the radio has to go on receiving, or a frame could be cut in two.
- All the stations of a network need the same `radio` and `drift`, and it's up to you to see to that.
  With an unlike `radio`, `calls.unanswered` and `waiting(to)` climb although the neighbor is in
  range. It may count as lost, and `queue` ends up refusing readings. An unlike `drift` may not show
  at all, or only as unanswered calls and late readings, mostly where the sender's is too narrow.
- No period may be longer than any station's `longest_period`. Such a neighbor's rhythm is never
  learned, so every call to it is a sweep, and many go unanswered.
- The bound on drift follows the sender's thermometer, and the default covers stations up to 10 °C
  apart. For 30 °C, as when one is in a hut, set `drift: Drift { base_ppm: 140 }` on all of them. That
  holds down to about -35 °C outside, and 200 holds below that.
- Cold counts from when it's reported, so measure often enough that it changes little in between.
- A restart loses the queues, including what a relay has confirmed and not yet passed on.
- The radio has to add and check a checksum. Frames are neither encrypted nor authenticated, so a
  forged one can drop, repeat or delay readings.
- A reading only arrives twice if its receipt is lost, and the receiver then restarts or forgets the
  sender. It remembers the 16 whose batches were latest. If more report straight to one station, raise
  its `remembered_senders`, up to 1,000. It can also arrive twice if you move it.
- Every station needs its own address, or one's readings can be taken for another's repeats.

### Relays
To make a station a relay, name one of its neighbors as its uplink, as in
`Station.new(1, [0], now, celsius, uplink: 0)`. It queues all that it takes for that neighbor, in line
with its own readings, and gives your loop none of it.

`relay_room` is how many readings from others can wait, of each kind. It's 256 by default and at most
65,535, and is apart from the `capacity` for the relay's own. A relay refuses what doesn't fit, and
the sender keeps it. The sender tries that kind again after a pause, which grows up to `longest_pause`
or `longest_urgent_pause`, and the other kind goes on as usual. In a long outage the sender's own
queue fills in the end, and then its `queue` fails.

### Moving readings to another neighbor
If a station has a second neighbor in range, list both in `Station.new`. When one is lost or full, your
loop can send what's waiting for it by the other. Nothing moves unless you ask.

```stet
if station.is_lost(1) == true or station.is_full(1, :urgent) == true {
  moved = station.move(now, 1, 3)
  Log.line("{moved} readings now wait for station 3")
}
```

Call `move` whenever you could call `queue`. It fails, and changes nothing, if either address isn't a
neighbor or the two are the same.

- Of each kind, the oldest move, as many as fit in the new neighbor's `capacity`. The rest stay in
  order, so move again later if `waiting(from)` isn't 0.
- A moved reading is as if you'd queued it then, even if a relay took it from another station. It goes
  behind those that are waiting, its hold starts again, and it frees the room that it had. But a moved
  alarm earns a lost neighbor no try outside the allowance.
- A neighbor that's left with none of a kind is no longer full for it. A lost one stays lost, and isn't
  called while nothing waits for it, so queue it a reading now and then to find out if it's back.
- A relay keeps its uplink, and goes on queueing what it takes for that one. Don't move readings to a
  neighbor that relays them back.
- If a reading was in a batch whose receipt hasn't come, the old neighbor may have it already. Then it
  arrives by both, or twice by the old one if you move it back. Have the collector allow for that.
- Update a station's neighbors before it moves anything. The frames are the same, but after such a
  move, a neighbor from before moving was added can take new readings for repeats, and so lose them.

### Energy and the allowance
A station's radio uses under 100 mAh in a winter of 180 days while its neighbors can be reached. That's
with the default `Settings` and `Power`, a reading from each station every 10 minutes, and about 2% of
frames lost. A period of 1 second takes it to about 140, a radio of 9,600 bits a second to 280, and
losing half the frames takes a sender to 180. Simulate your own settings before you rely on them.

`allowance` is the radio time a day for failed tries to all lost neighbors together, from 1 second to
24 hours. Up to a day's can be saved, and each neighbor can be one try ahead. With the default radio,
each minute of it adds about 35 mAh a winter if it's all used, so the default of 20 minutes adds about
700. It doesn't cover the eight tries before a neighbor is lost, or one more for an alarm before its
next receipt, so nothing limits the cost of one that keeps coming and going.

A full relay isn't lost, so calls to it are outside the allowance. With a collector buried all winter,
its relay uses about 725 mAh, and a station behind that relay 45 to 50. Shorter pauses cost more.

A sender that can't hear a station still costs it three answers, and a wait for a batch, at each
listening moment that its calls span. With default settings that's about 3 mAh a winter for each such
sender, which itself uses 700 and keeps the channel busy for 20 minutes a day. It grows with that
sender's `allowance` and with shorter pauses, to about 225 mAh for one that never stops calling.

### Senders that can't hear each other
Senders that can't hear each other don't give way, and collide when they aim at the same moment. With
the default period that's rare. With long ones there are few moments to share, so alarms get slow.
These are from simulated winters, with a reading from each sender every 10 minutes:

| Senders | Period | An alarm on average | At worst | mAh | Readings refused |
|-|-|-|-|-|-|
| 8 | 4 seconds | under a minute | under a minute | 45 | none |
| 8 | 1 minute | 1 to 2 minutes | half an hour | 20 | none |
| 15 | 1 minute | 3 to 4 minutes | over an hour | 30 | none |
| 8 | 5 minutes | 23 minutes | a day and a half | 45 | none |
| 15 | 5 minutes | an hour | two days | 75 | hundreds a winter |

- Where alarms matter, give the collector or relay that they send to a short period, at best the
  default. Or place the senders where they hear each other, or share them among more collectors.
- Keep the number of such senders times that period under 40 minutes, or readings can be refused.
- Keep `longest_urgent_pause` at two periods or more, and at four for periods over 5 minutes. If it's no
  longer than one, two senders with alarms can jam each other for days.

A sender can't tell these collisions from a restart, so with periods of 10 seconds or more it keeps to
a rhythm for more missed calls, for up to a day. That makes it slower to find a neighbor that has
restarted, even if it's the only sender, and the neighbor may count as lost meanwhile. With a period of
1 minute, an alarm then takes about 40 minutes and routine readings 5 hours. With 5 minutes, they take
4 hours and about a day, so keep a `capacity` of well over a day's readings. A very small `allowance`
makes it slower still.

### What an alarm can wait for
- Its neighbor to wake, and another urgent call that it would run into.
- An exchange that's under way, even a routine sweep.
- A busy channel. If eight stations raise an alarm to one neighbor in the same instant, they take about
  40 seconds on average, and at worst a few minutes.
- The pause after a failed try, which is at most `longest_urgent_pause`, or 10 minutes by default.
- A weak link, which loses long frames most. Routine readings go along with an alarm until such a batch
  has had no receipt, and then alarms go alone until the next one. With 0.4% of bits wrong, they take
  about 4 minutes on average, but routine readings back up and over half are refused.
- Room at a relay that's full of other alarms. It's tried again after a pause of at most
  `longest_urgent_pause`, and takes turns with other neighbors' routine readings.
- Its share of the allowance, if its neighbor is lost. The first alarm still gets one try at once,
  unless it was moved there, but there's only one such try until the next receipt. By default the
  lost neighbors share a try about every 5 minutes, so with five, each has one every 24. That grows in
  proportion with a longer `longest_period` or a smaller allowance: at 1 second, they share a try every
  4 days.

## What's proved
- **A call spans the listening moment,** and the neighbor is awake for one of its frames. That takes
  these steps.
  1. A station never sleeps through one of its own listening times. It answers a call unless it's
     making one, waiting for a receipt or about to reply, or has reached the limit on answers below.
     The answer gives its true period and latest moment.
  2. The rhythm that's learned from an answer holds that moment within its uncertainty. An answer
     whose period is longer than `longest_period` changes no rhythm, but the batch still follows it,
     unless a move has left none.
  3. A rhythm's bound is at least that of the harshest temperature reported since the answer. Below
     25 °C, colder never lowers the bound.
  4. If each of the neighbor's periods is within that bound, a call's window holds one of its
     moments, however its clock wanders. A sweep allows for the temperature when it began. If a
     harsher one is reported during a call, the window grows to suit.
  5. A station starts calling that neighbor by the window's start, and repeats the call to the
     window's end unless it's answered.
  6. One of those frames falls wholly inside the neighbor's listening time, and the caller listens
     long enough for the answer.
- **A caller that sends no batch gets only three answers at each listening moment,** and only three such
  callers get any. The counts start afresh as the station wakes for its next moment, and a batch clears
  its own sender's. A call that goes unanswered doesn't lengthen the wait for a batch.
- **An aimed window can't be shorter.** Its ends are where the fastest and slowest clocks within the
  bound would listen, with drift rounded up to 1 µs a period. A call starts at most about two
  latencies before its window, and stops after the first frame that reaches the window's end.
- **Urgent readings aren't held for a batch.** They're due at once, apart from three waits:
  - a pause after a failed try or a refused alarm, of at most `longest_urgent_pause`
  - a pause for a busy channel, of at most a period
  - the allowance, if their neighbor is lost.
- **Urgent readings go first.** While any are due, the station starts no routine call, with two
  exceptions. Alarms for a neighbor that's full for alarms only keep another's routine readings out of
  line until it has had one turn since those fell due, and don't stop a routine delivery that's being
  sent. A lost neighbor's alarms likewise only go ahead of another lost one's routine readings once.
  Alarms also get the first places in each frame, unless they're pausing after a refusal. They can get
  fewer places, or none, once you've moved away over 235 that were sent to that neighbor and never
  confirmed.
- **Alarms go without routine readings** from when a batch with one has had no receipt until that
  neighbor's next receipt. At other times, the two kinds fill each frame between them, as far as
  moves have left them numbers.
- **Routine readings are due** once the oldest has waited the hold, less at most a sixteenth, or the
  host's fill half the capacity, or those from others fill half the relay room, and any pause or wait
  for the allowance is over.
- **A station wakes for the neighbor whose turn it is.** Of those with readings due, that's the one
  whose last turn was longest ago, urgent readings first. Between exchanges, the station is awake when
  readings fall due, and in time for that neighbor's first window. It also wakes for any other neighbor
  that could have had the turn, if that call and one batch would be over by then.
- **Failed tries to lost neighbors keep within the allowance, apart from one for an alarm.** Over any
  stretch of the station's clock, they take at most its share, plus one day's, plus one try for each
  neighbor. An alarm gets one try outside that if it's queued or relayed while no other waits for that
  neighbor, but not if it's moved there. A neighbor is lost from its eighth failed try in a row until
  its next receipt, and in that time it gets at most one such try, whatever is queued, moved or relayed.
- **The allowance never holds back a neighbor that isn't lost,** and a lost one only for as long as it
  takes to pay for one try for each neighbor.
- **Readings are kept.** `queue` only refuses one for a stranger, or if the host's own of that kind
  fill the capacity. Unless they're moved, readings only leave on that neighbor's receipt for the last
  batch sent, and exactly those that it confirms leave. A frame reads back as it was written. Apart
  from repeats, a station confirms just what `hear` has returned or, at a relay, has queued in order
  for the uplink.
- **After a move, each reading waits for just one of the two neighbors.** Of each kind, the oldest that
  fit in the capacity leave one's queue and join the end of the other's, unchanged and in order, and the
  rest stay in order. No rhythm changes, nor whether a neighbor is lost, nor anything of a third
  neighbor. A move is only refused for a stranger or for the same neighbor twice, and then it changes
  nothing.
- **Each reading is taken once, unless you move it.** Whichever frames are lost, whatever is moved and
  whichever station restarts, a reading that its sender has dropped on a receipt was taken by the
  neighbor. It's taken at most once more for each time that the neighbor restarts or forgets the sender.
  A moved reading counts as a new one, so both neighbors may take it. A station only forgets a sender to
  make room for a new one, and then it's the one whose last batch was longest ago.
- **The two kinds are refused apart.** Only a relay refuses readings, and only those of a kind whose
  relay room is full, so a routine backlog never gets an alarm refused. A refusal only makes that kind
  full and pauses that kind, for at most its longest pause. The other is due just as before, though both
  share the pause after a failed try. While they pause, refused readings only fill the spare places in
  the other kind's batches. A receipt that refuses everything is no failed try.
- **Sleeping, listening and sending add up** to the elapsed time, to the microsecond, by the station's
  clock. Each stretch is charged to the action that `next` last returned. Between exchanges, a station
  only listens during its listening times.
- **A station never panics,** whatever it hears, and `next`, `hear`, `queue`, `move` and
  `set_temperature` never allocate. The exception is a clock that goes back or passes 1,000 years,
  which is checked at run time, as are the ranges of the settings.

### Where the proofs stop
- The six steps are proved one by one. Steps 2, 4 and 6 rest on models of the clocks and radios, in
  [proved.stet](proved.stet) and [src/proved_waits.stet](src/proved_waits.stet). They suppose that the
  host keeps to the list under "Use it", that neither clock outruns the other by more than the bound,
  and that the neighbor hasn't restarted.
- The allowance's two limits are proved of a list of tries, in
  [src/proved_allowance.stet](src/proved_allowance.stet). Each call on a station is proved to keep the
  rules that they suppose of that list, but no proof joins those calls into a run.
- The same goes for taking each reading once, which is proved of a list of events between two stations,
  in [src/proved_repeats.stet](src/proved_repeats.stet). It supposes that no frame is forged, that no two
  stations share an address, and that both run this version.
- The limit on answers and the one try outside the allowance are proved of each call on a station, by
  the count that it keeps. That they hold over a whole run is only tested.
- Nothing proves that routine readings that are due get a turn in the end. Alarms that haven't been
  refused go first for as long as any are due, and one that you move counts as not refused until its
  new neighbor refuses it.
- Cold only counts from when it's reported, so a call that ended before then may have been too short.
- Nothing limits how long an urgent reading waits for an exchange that's under way. That can be a
  routine call to another neighbor, which lasts `longest_period` if that one is gone.
- A frame can still be lost or collide, and a neighbor can be busy, so nothing proves that a reading
  arrives. Once `hear` has returned one, keeping it is up to the host.
- The simulator isn't covered.

## What's only tested
- That the default bound covers common watch crystals, and the wider ones a hut.
- That the steps work together, and that the waits for a batch, for a receipt, for quiet and between
  two calls are long enough. In a simulated winter with the most unlike crystals, a reading every
  10 minutes and no radio loss, no call goes unanswered, and each urgent reading arrives within
  5 seconds.
- Recovery from lost frames, collisions, outages, drift beyond the bound and a neighbor that restarts
  with a new rhythm. With periods from a minute to an hour, that's found within 32 hours (tests/).
- That alarms get through a link that loses long batches, whatever routine readings wait, and that
  refused alarms hold up another neighbor's routine readings for about three periods at most (tests/).
- That readings cross a relay once each and in order, through lost frames, outages and senders that
  restart, and that an alarm gets past a three-day backlog within 30 seconds (tests/).
- That every reading reaches a collector when moves come at any moment of an exchange, among lost
  frames and outages, and that a day of moving an alarm between two lost neighbors takes under
  41 minutes of tries (tests/).
- That several neighbors each get their turn, even if one is gone, and that a long routine delivery
  stops for an urgent reading.
- That lost neighbors get even shares of the tries, whatever waits for them, and are reached once
  they're dug out. Alarms that are always due still keep routine readings waiting, unless they've been
  refused or both neighbors are lost.
- Energy: under 100 mAh a winter for each of five stations that lose 2% of frames (test/winter.stet).
  It's under 800 mAh with four neighbors gone all winter, or with one and periods of 20 s.
  A station, its relay and their collector each use under 60 mAh. With the collector buried, the
  station uses under 100 and the relay under 800 (test/relays.stet).
  A relay with six senders that can't hear it uses under 100 (test/deaf_senders.stet), as do eight
  senders with periods of 5 minutes that can't hear each other (test/hidden_senders.stet). Two relays
  that keep moving an alarm to each other use under 850 (test/moves.stet).
  The figures cover the radio alone, and nothing here has been run on real hardware.
