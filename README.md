# wakeup

This package is a link layer for snow stations that have to last a winter on one battery. Each station
listens for about 5 ms every 4 seconds. A sender repeats a short call until its neighbor answers, learns
the neighbor's rhythm from the answer, and aims its next call just ahead of it. Routine readings wait up
to 30 minutes to share one wake-up, and urgent ones, called alarms, go at once. A station can also relay
for others.

These five things matter most:

1. **A radio uses under 100 mAh in a winter** of 180 days, with the default settings, a reading every
   10 minutes and neighbors that it can reach. Buried neighbors take that to about 750.
2. **A reading is kept until the neighbor confirms it, and is taken once.** But a restart loses all that
   a station holds, including what a relay has confirmed and not yet passed on. A reading can arrive
   twice if you move it, or if its receipt is lost and the neighbor then restarts or forgets the sender.
3. **An alarm normally crosses a link within 5 seconds, but nothing guarantees that.** Keep the default
   period where alarms matter, since long periods can delay them by hours.
4. **All stations must run the same version,** with the same `radio` and `drift` settings, and each
   needs its own address. Nothing checks this, and a mistake can delay readings or silently lose them.
5. **Frames are neither encrypted nor authenticated,** and nothing here has been run on real hardware.

## Send a reading
Add the package to your program with `stet add PATH snow/wakeup`, where PATH is this folder. A Station has
no clock or radio of its own. Your loop tells it the time and what was heard, and does what it says. This
program passes two alarms between two stations:

```stet
import snow/wakeup { Frame, Reading, Station }

// Does as a station says until it has sent a frame. Real firmware would drive its radio here.
fn next_frame(edit station: Station, edit now: Duration) -> Frame {
  loop {
    match station.next(now) {
      :sleep(until) | :listen(until) => now = until
      :send(frame) => {
        now += station.settings.radio.airtime(frame.size)
        return frame
      }
    }
  }
}

fn main() {
  // Station 7 sends to station 1. Their clocks read 0s, and it's -10 °C.
  var sender = Station.new(7, [1], 0s, -10)
  var collector = Station.new(1, [], 0s, -10)
  for raised_at in [1s, 61s] {
    var now = raised_at, frames = 0
    sender.queue(now, 1, Reading { station: 7, sensor: 2, taken_at: 0, value: 42, is_urgent: true })
    while sender.waiting(1) != 0 {
      frame = next_frame(edit sender, edit now)
      frames += 1
      if collector.next(now) is not :listen(_) { continue }
      for reading in collector.hear(now, frame.bytes()).readings() {
        Console.print("At {now}, the value {reading.value} arrived. It took {frames} frames.")
      }

      reply = next_frame(edit collector, edit now)
      _ = sender.hear(now, reply.bytes())
    }
  }
}
```

It prints the lines below, as does `stet run examples/alarm.stet` in this folder. The first call has to
sweep until the collector wakes, and the second is aimed.

```text
At 4.005774s, the value 42 arrived. It took 851 frames.
At 64.006373s, the value 42 arrived. It took 4 frames.
```

[examples/firmware.stet](examples/firmware.stet) is the whole loop for a real board, and
[src/settings.stet](src/settings.stet) lists the settings that `Station.new` takes.

| Call | What it does |
|-|-|
| `next(now)` | It says whether to sleep, listen or send. Call it when that ends, and after any other call, but never during a send. |
| `hear(now, bytes)` | It takes a frame that has just ended, and returns the new readings, which are then yours to keep. Pass a damaged frame as no bytes. |
| `queue(now, to, reading)` | It keeps a reading for that neighbor, or fails if your own readings of that kind fill the `capacity`. |
| `move(now, from, to)` | It moves the oldest readings of each kind to another neighbor, as many as fit, and returns how many. It fails unless you name two different neighbors. |
| `set_temperature(celsius)` | It widens the aim for the harshest temperature since each neighbor last answered. |
| `is_lost(to)` | It says whether eight tries in a row have had no receipt, and none has come since. A try is a call and the batches that follow it. |
| `is_full(to, kind)` | It says whether the latest receipt for that kind refused some that still wait. |
| `meter`, `calls`, `waiting(to)` | They give the time and energy used, the calls made and missed, and the readings still to send. |

Your board has to do its part:

- The clock must never go back, and the radio must act within `latency` of the end of each sleep, listen
  or frame. That's by the station's clock, so leave a little room.
- The radio has to add and check a checksum, and go on receiving when one listen follows another. A frame
  is at most 130 bytes long.
- Cold only counts from when you report it, so measure often.

### Relays and second neighbors
`Station.new(1, [0], now, celsius, uplink: 0)` makes a relay, which queues all that it takes for station 0
and gives your loop none of it. It has `relay_room` for 256 readings of each kind from others, and refuses
the rest. Their senders keep those and try again, until their own queues fill.

If a station has a second neighbor, your loop can move readings away from one that's lost or full:

```stet
if station.is_lost(1) == true or station.is_full(1, :urgent) == true {
  moved = station.move(now, 1, 3)
  Log.line("{moved} readings now wait for station 3")
}
```

- Don't run this before each `next`. A lost neighbor is only found again by a reading that waits for it,
  so queue it one now and then. If the sample moves that reading before it's tried, the neighbor stays
  lost, and an alarm can be stranded at the second one when that's buried too.
- Moved readings count as the station's own, so relayed ones can fill the `capacity` for a relay's own.
- Nothing limits moves between two full relays, and each move costs calls. Don't move readings to a
  neighbor that relays them back, either.

### Simulate your network
`simulation.run(Scenario { sites })`, from `snow/wakeup/simulation`, runs real stations through a winter
and reports their energy and delays. [demo/main.stet](demo/main.stet) does that for four stations in about
20 seconds. Run it with `stet build demo/main.stet -o tmp/demo && tmp/demo`, and it ends with this:

    mAh                        Valley     Saddle      Ridge      Gully
    aimed and batched            39.1       42.5       45.9       47.1
    not aimed                    42.9      103.1      100.5      101.3
    not batched                  40.4       46.0       46.9       48.0
    neither                      44.0      620.3      552.9      551.7

The simulator has every site in range of every other. It reports missed calls on a sound link if a site's
`first_sample` is late, and its meters can miss the scenario's `length` by a period.

## Limits to plan for
### Settings
- No period may be longer than any station's `longest_period`, or many calls to it will go unanswered.
- The default `drift` covers stations up to 10 °C apart. For 30 °C, as when one is in a hut, set
  `Drift { base_ppm: 140 }`, or 200 if it gets below about -35 °C outside.
- A station remembers 16 senders. If more report straight to it, raise its `remembered_senders`.

### Energy
- The figures are for the radio alone, with about 2% of frames lost. A period of 1 second costs about
  140 mAh, a radio of 9,600 bits a second costs 280, and losing half the frames costs a sender 180.
- Failed tries to lost neighbors share an `allowance` of radio time, which is 20 minutes a day by default.
  Each minute of it can add about 35 mAh a winter. It doesn't cover calls to a full relay, the eight tries
  before a neighbor is lost, or one extra try for an alarm. So nothing limits the cost of a neighbor that
  keeps coming and going.
- A sender that can't hear a station's answers costs it about 3 mAh a winter, and up to 225 with a larger
  `allowance` and shorter pauses.

### Slow alarms
- An alarm waits for an exchange that's under way, which can last `longest_period`. With that at an hour,
  two first alarms that are raised together can take over an hour.
- If eight stations raise alarms in the same instant, they take about 40 seconds, and at worst minutes.
- After a failed try or a refusal, an alarm pauses for up to `longest_urgent_pause`, or 10 minutes.
- With 0.4% of bits wrong, alarms take about 4 minutes, and over half of the routine readings are refused.
- Lost neighbors share one try about every 5 minutes, and fewer with a smaller `allowance` or a longer
  `longest_period`. The first alarm for one gets an extra try at once, but a moved alarm doesn't, and while
  that waits there, it costs a new one its try.
- **Long periods make a neighbor slow to find after it restarts,** and it may count as lost meanwhile. With
  a period of 1 minute, an alarm takes about 40 minutes and routine readings 5 hours. With 5 minutes, they
  take 4 hours and about a day, so keep a `capacity` of well over a day's readings.

### Senders that can't hear each other
Such senders collide when they aim at the same moment, which is only common with long periods:

| Senders | Period | An alarm on average | At worst | mAh | Readings refused |
|-|-|-|-|-|-|
| 8 | 4 seconds | under a minute | under a minute | 45 | none |
| 8 | 1 minute | 1 to 2 minutes | half an hour | 20 | none |
| 15 | 1 minute | 3 to 4 minutes | over an hour | 30 | none |
| 8 | 5 minutes | 23 minutes | a day and a half | 45 | none |
| 15 | 5 minutes | an hour | two days | 75 | hundreds a winter |

Keep their number times their neighbor's period under 40 minutes. Keep `longest_urgent_pause` at two periods
or more, and at four for periods over 5 minutes, or two senders with alarms can jam each other for days.

## What's proved
[NOTES.md](NOTES.md) gives the finer rules, and [src/rules/](src/rules) has a station's claims by rule.

- **A call spans the neighbor's listening moment** while drift stays within its bound, and one of its frames
  falls wholly inside the listening time. An aimed window can't be shorter, apart from rounding.
- **A station never sleeps through its listening times,** and its answers report them truly. It answers a
  call unless it's in an exchange of its own, owes a reply, or has reached its limit on answers that bring
  no batch.
- **Alarms aren't held for a batch.** They're due at once, apart from a pause or a lost neighbor's wait for
  the allowance. They go before routine readings, except that those for a full or lost neighbor take turns.
  Routine readings fall due by the end of their hold, apart from the same waits, and the station wakes for
  the neighbor whose turn it is.
- **The two kinds are refused apart.** Only a relay refuses readings, and only of a kind whose room is full,
  so a routine backlog never gets an alarm refused. A refusal only pauses its own kind.
- **Readings are kept.** They only leave a queue on a receipt that confirms them, or by a move, after which
  each waits unchanged and in order for just one of the two neighbors. Apart from repeats, a station confirms
  just what it has given its host or queued for its uplink.
- **Each reading is taken once,** whichever frames are lost, with the exceptions at the top of this page.
- **Failed tries to lost neighbors keep within the allowance.** Over any stretch of time they take at most
  its share, plus one day's, plus one try for each neighbor, apart from the extra tries for alarms. The
  allowance never holds back a neighbor that isn't lost.
- **Sleeping, listening and sending add up** to the elapsed time, to the microsecond.
- **A station never panics,** whatever it hears, and it only allocates when it starts. That its clock doesn't
  go back or pass 1,000 years, and that its settings are in range, is checked at run time.

The claims on a station are each about one call. The laws on spanning a moment, on the allowance and on
taking a reading once are proved of models of a whole run, in [proved.stet](proved.stet) and
src/proved_*.stet, and no proof joins the two. The models suppose that your board does its part, that the
stations agree and that no frame is forged. The one on spanning also supposes that the neighbor hasn't
restarted.

Nothing proves that a reading arrives, or that routine readings get a turn while alarms keep coming. The
simulator isn't proved either.

## What's only tested
- The steps work together. In a simulated winter with the most unlike watch crystals and no radio loss, no
  call goes unanswered, and each alarm arrives within 5 seconds.
- Stations recover from lost frames, collisions, outages, drift beyond the bound and restarts. With periods
  from a minute to an hour, a neighbor that restarts is found within 32 hours.
- Readings cross a relay once each and in order, and none is lost when moves come during an exchange.
- Alarms get past a three-day backlog within 30 seconds, and through a link that loses long batches.
- Neighbors each get their turn, and lost ones get even shares of the tries.
- The limits on answers and on extra tries hold over a whole run.
- Whole winters keep to their energy budgets, with sound links, buried neighbors, deaf or hidden senders and
  moves. The scripts in [test/](test) run those. Most other figures here were only measured in simulations.
