# Reviews

## 2027-01-07: independent review
Tried: the spec against the code and its claims; README.md's example from another project; five
minutes of generated inputs; 1,269 simulated pairs with drawn radios, periods and clocks at the edge of
the bound, with no missed call; four neighbors with unlike periods; 20 and 60 stations after an outage;
up to 60% of frames lost; and each gap that README.md and NOTES.md name.

### Bugs, all fixed
1. **An alarm waited for another neighbor to wake.** With alarms for two neighbors, one that listens
   every 60 s and one every second, the second should go within a second. It waited 59 s.
2. **A neighbor never got its turn.** With no hold, urgent readings for one neighbor and routine ones
   for a second, a third neighbor's readings should go in their turn. They were never sent.
3. **A simulated restart erased the energy used so far.** A station that restarted on day 29 of 30 was
   reported at 0.3 mAh, and had used about 8.
4. **A simulated station that was buried jammed the others.** It should be unheard. In ten days, it
   caused 12 missed calls on a clear link.

### For the owner to decide
The owner has since settled these, and README.md gives the limits that remain.
1. **A full relay confirms readings and then drops them.** In the demo's network with the default
   capacity, a day's outage of Saddle or Valley lost up to 200 readings that their senders had room
   for. README.md and the example now give a relay more room, which loses none in that case.
2. **Neighbors that are gone can empty the battery.** Four cost 2,782 mAh in a winter, and one cost
   3,250 mAh with a period of 20 s.
3. **An alarm can be slow.** It took 3 minutes once its neighbor was dug out, and up to 2 minutes when
   eight stations raised one together.
4. **Frames can be forged.** One answer that gave a period of an hour put off the next sweep by over
   3 hours.
5. **The bound follows the sender's own thermometer.** A sender 30 °C warmer than its neighbor, as in a
   hut, missed 70% of its calls and used 99 mAh. Its readings arrived, but an alarm took up to 54 s.
   Cold that's reported late has the same effect, which the simulator can't show.
6. **Nothing checks that stations agree on `radio`.** When the collector's `latency` was 0 and the
   sender's was the default, 9 of 4,316 readings arrived, and only the counts of missed calls and
   refused readings showed it. Sending the settings in each answer would let a station say why.
7. **A neighbor that answers but never confirms is tried every 18 s,** since an answer shortens the
   pause. That came to at least 83 mAh in a winter, twice the usual.
8. **A restart loses what was queued,** which is up to 30 minutes of readings, or more in an outage.
