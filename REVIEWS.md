# Reviews

## 2027-01-07: independent review
Tried: the spec against the code and its claims; README.md's example from another project; five
minutes of generated inputs; 1,269 simulated pairs with drawn radios, periods and clocks at the edge of
the bound, with no missed call; four neighbors with unlike periods; 20 and 60 stations after an outage;
up to 60% of frames lost; and each gap that README.md and NOTES.md name.

### Bugs, all fixed
1. **An alarm waited for another neighbor to wake.** With alarms for two neighbors, one that listens
   every 60 s and one every second, the second should go within a second. It waited 59 s.
2. **A neighbor never got its turn.** With no hold, urgent readings for one neighbor and routine ones
   for a second, a third neighbor's readings should go in their turn. They were never sent.
3. **A simulated restart erased the energy used so far.** A station that restarted on day 29 of 30 was
   reported at 0.3 mAh, and had used about 8.
4. **A simulated station that was buried jammed the others.** It should be unheard. In ten days, it
   caused 12 missed calls on a clear link.

### For the owner to decide
The owner has since settled these, and README.md gives the limits that remain.
1. **A full relay confirms readings and then drops them.** In the demo's network with the default
   capacity, a day's outage of Saddle or Valley lost up to 200 readings that their senders had room
   for. README.md and the example now give a relay more room, which loses none in that case.
2. **Neighbors that are gone can empty the battery.** Four cost 2,782 mAh in a winter, and one cost
   3,250 mAh with a period of 20 s.
3. **An alarm can be slow.** It took 3 minutes once its neighbor was dug out, and up to 2 minutes when
   eight stations raised one together.
4. **Frames can be forged.** One answer that gave a period of an hour put off the next sweep by over
   3 hours.
5. **The bound follows the sender's own thermometer.** A sender 30 °C warmer than its neighbor, as in a
   hut, missed 70% of its calls and used 99 mAh. Its readings arrived, but an alarm took up to 54 s.
   Cold that's reported late has the same effect, which the simulator can't show.
6. **Nothing checks that stations agree on `radio`.** When the collector's `latency` was 0 and the
   sender's was the default, 9 of 4,316 readings arrived, and only the counts of missed calls and
   refused readings showed it. Sending the settings in each answer would let a station say why.
7. **A neighbor that answers but never confirms is tried every 18 s,** since an answer shortens the
   pause. That came to at least 83 mAh in a winter, twice the usual.
8. **A restart loses what was queued,** which is up to 30 minutes of readings, or more in an outage.

## 2027-01-08: review of relays and moves
Tried: the code against its claims; 3,000 drawn runs of six stations, with 2 million readings and
200,000 moves at a relay with three neighbors, outages, restarts and up to half the frames lost; 600
drawn simulations; winters with 30 stations on one relay and with eight hops, all under 60 mAh; and
moving two queues of 65,535. The drawn runs lost no reading, and moves one way kept each collector's
readings single and in order. Also tried: README.md's sample for moving in several loops, periods up to
30 minutes, and the gaps that README.md and NOTES.md name for moves. Below, settings are the defaults
and no frames are lost, unless it says so.

### Bugs, both fixed
1. **Alarms that a full relay refuses can stop the readings for a healthy neighbor for days.** All
   stations have a `period` and `longest_period` of 15 minutes, and a relay room of 4. Collector 0
   (buried), its relay 1, station 2 (neighbors 1 and 3) and collector 3 start 7 minutes apart, in that
   order. Station 2 queues a routine reading for 3, and 3 hours later six alarms for 1. From a day after
   that, it queues a routine reading for 3 every 10 minutes, for ten days.
   - All 1,440 should arrive, as they do with four alarms. Neighbor 3 is neither lost nor full, the radio
     is nearly always asleep, and README.md says that after a refusal "the other kind goes on as usual".
   - 256 arrived, 256 still waited, and `queue` refused 928. It depends on the rhythms: with starts up to
     4 minutes apart, none were refused. A period of 1 minute with a `longest_urgent_pause` of 30 s, and
     starts 20 s apart, left 70 waiting. It didn't show with a period of 4 s.
2. **Two relays that each follow README.md's sample for moving empty their batteries.** Relays 2 and 3
   have the uplink 1, which is buried, and each has the other as its second neighbor. Station 2 queues
   one alarm for 1. Once a minute, each host moves from 1 to the other relay if 1 is lost.
   - One battery should last the winter (rule 6 in NOTES.md). README.md gives about 725 mAh for a relay
     whose collector is buried, and says that moving earns no try outside the allowance. It only warns of
     a neighbor that relays readings back, and neither of these has the other as its uplink.
   - Each used 2,424 mAh in 180 days, of a battery's 2,400, with about 1,000 failed tries a day where the
     allowance pays for 300. With the sample run every second, each used 935 mAh in ten days.

### For the owner to decide
The owner has since had 3 changed, and lets the rest stand.
1. **A neighbor from before moving was added loses readings without a sign.** It missed a batch of two
   alarms, and a move took one of them. It then confirmed the next 255 alarms and gave its host none.
   README.md says to update first, but the frames are the same, so nothing shows that one was missed.
2. **README.md's sample can strand an alarm.** If the loop runs it before each `next`, a reading that's
   queued to find out whether 1 is back is moved before it's tried. Neighbor 1 was dug out and stayed
   lost. Then 3 was buried, and an alarm queued for 1 was still waiting for 3 a week later.
3. **Moving alarms away lets each new one have a try outside the allowance.** With 1 buried, an allowance
   of 1 minute, and an alarm for 1 every 10 minutes, each moved before the next, ten days had 1,612 failed
   tries. With no moves they had 173. A relay that moves to a neighbor that relays back, as README.md
   warns against, used 140 mAh in a day over one alarm.
4. **A moved alarm costs a new one its try.** With an allowance of 1 second, an alarm was moved to a lost
   neighbor that had just been dug out. One queued for it a minute later took 25 hours, and not 4 seconds.
5. **Nothing limits moves between two full relays.** With their collector buried, a host that moved its
   alarms whenever one was full made 420,000 calls in ten days, and used 23 mAh in place of 2.6.
6. **Others' readings can crowd out a relay's own.** After it moved 256 relayed alarms to a second
   neighbor, `queue` refused its own alarm for that one.
7. **A moved reading can arrive twice,** as NOTES.md asks. An alarm whose receipt was lost reached both
   neighbors.

## 2027-01-08: review of poor links and the simulator's reports
Tried: links that work one way; senders that can't hear each other, with up to 30 on one collector and
along eight hops; bit errors, which spoil long frames most; winters with up to half the frames lost and
periods up to 15 minutes; 30 alarms at once; urgent pauses down to 0 s; a clear link beside 80 stations
whose neighbor is gone; slow radios; a 40-day backlog in queues of 65,535; and a simulated century.
Nothing panicked, and no reading arrived twice. The simulator and tests/ have everyone in range, so the
first three ran in a caller of my own, with one clock and -10 °C, where overlapping frames are damaged
for any listener in range of both. Those runs also kept each sender's readings of a kind in order.
Below, unless it says otherwise, settings are the defaults, only collisions lose frames, a winter is 180
days, and each sender queues a reading every 10 minutes, of which 0.2% are alarms.

### Bugs
The first two are fixed, and the owner lets the third stand.
1. **Senders that can't hear a relay's answers empty the relay's battery.** Relay 1 has collector 0 as
   its uplink, and six stations send to it. From the second day they no longer hear it, though it still
   hears them. Its link to 0 works all winter.
   - It should last the winter (rule 6 in NOTES.md). Its only neighbor can be reached, so README.md
     promises under 100 mAh. With eight senders that do hear it, it used 47.
   - It used 2,599 mAh, of a battery's 2,400, and sent 173 million answers. One such sender took it to
     469 mAh, and eight to 3,431. A sender itself used about 690, and the relay never had a lost neighbor.
   - The simulator shows it too, if an unlike `radio` is what deafens the senders. Take a default
     `Scenario` with collector 0 and eight sites that send to it, whose `radio.latency` is 0 s. The
     collector used 2,701 mAh, and 369 with one such site.
2. **With long periods, senders that can't hear each other keep jamming their collector.** All stations
   have a `period` and `longest_period` of 5 minutes. Eight send to one collector, and start and sample
   at drawn times. Each has a clear link with it both ways, and none hears another sender.
   - Each should use under 100 mAh, since its neighbor can be reached, and README.md doesn't ask that
     senders be in range of each other. When they are, each uses at most 13 mAh, no reading is refused,
     and no alarm takes over 40 minutes.
   - They used up to 1,183 mAh in a winter, and counted the collector as lost 1,080 times. `queue` refused
     162 readings, and one alarm took 58 hours. Another seed gave 1,182 mAh and 726 refused. With 15
     senders, 22,457 were refused and an alarm took six days. Four used up to 75 mAh, and 15 with periods
     of 1 minute up to 174. It didn't show with a period of 4 s, even with 30 senders.
3. **The simulator reports missed calls on a sound link if a site samples late.** Site 1 (`error_ppm` 20)
   sends to collector 0 (`error_ppm` -20), with a `loss` of 0. The collector's `first_sample` is 180 days,
   as for a site with no sensors.
   - No call should go unanswered, as none does with a `first_sample` of 0 s. The crystals are within the
     bound and in the same weather, and the collector makes no calls, so what it measures can't matter.
   - The report had 1,417 unanswered calls, 456 sweeps in place of 1, and 50.2 mAh in place of 46.3. With
     a `first_sample` of 30 days, 254 went unanswered.

### For the owner to decide
The owner has since had 1 and 3 changed, and lets the rest stand.
1. **On a weak link, routine readings slow the alarms that they go along with.** With 0.4% of bits wrong,
   alarms alone took 2 minutes on average. With routine readings too, they took 2.4 hours, and at worst
   10, and `queue` refused over half the readings. With 0.2%, it was 30 s against 49 s.
2. **A long `longest_period` slows alarms between stations that listen every 4 s.** With it at 1 hour, two
   stations raised their first alarms to one collector. Raised together, they took 67 minutes and 12 mAh
   each. Raised 100 ms apart, one took 44 minutes. By default they take at most 15 s and 5 s.
3. **README.md's "under 100 mAh" names no settings.** A pair with 2% of frames lost each used about 140 mAh
   with a period of 1 s, 275 at 9,600 bits a second and 2,080 at 1,200.
4. **A neighbor that comes and goes has no limit on its cost,** as README.md says. With half the frames
   lost, a sender used 172 mAh. With 30% lost and periods of 15 minutes, it used 332.
5. **A simulated site's times can miss the scenario's `length` by up to a period.** With a period of
   1 hour, a scenario of 10 minutes metered 42 minutes with seed 1, and 6 with seed 2.
