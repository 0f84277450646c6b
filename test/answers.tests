// Station 1 is called for as long as it listens, by callers that never send a batch.

import ../src/frame { Message, decode, encode }
import ../wakeup { Address, Settings, Station }

type Caller = Address where 2 <= it <= 7
type Gap = Int where 1 <= it <= 4_000

// Who calls next, and after how many microseconds. The list is repeated without end.
type Pattern = List<(Caller, Gap)> where it.size > 0

// The callers that were heard at one listening moment, and those that were answered, in order.
data Waking { heard: List<Address> = [], answered: List<Address> = [] }

fn pester(edit station: Station, pattern: Pattern, count: Size) -> List<Waking> {
  period = station.settings.period
  var moments = List.filled(count, Waking {}), now = 0s, turn = 0
  while now < period * count - 1ms {
    edit moment = moments[(now + 1ms) / period]
    match station.next(now) {
      :sleep(until) => now = until
      :listen(until) => {
        (from, gap) = pattern[turn % pattern.size]
        now = min(now + gap * 1us, until)
        if now == until { continue }
        _ = station.hear(now, encode(Message { to: 1, from, body: :call }).bytes())
        moment.heard.push(from)
        turn += 1

        // The next caller waits for any answer.
        now += 300us
      }
      :send(frame) => {
        moment.answered.push(decode(frame.bytes())?.to else panic("it sent a bad frame"))
        now += station.settings.radio.airtime(frame.size)
      }
    }
  }

  moments
}

test "callers that send no batch get a few answers at each listening moment" (pattern: Pattern) {
  var station = Station.new(1, [], 0s, -10, Settings { period: each(300ms, 4s) })
  for moment in pester(edit station, pattern, 4) {
    expect 2 <= moment.answered.size <= 9 and moment.answered[0] == moment.heard[0]
    for caller in moment.answered {
      answers = moment.answered.count(other => other == caller)
      expect min(moment.heard.count(other => other == caller), 2) <= answers <= 3
    }
  }

  expect station.meter.listening + station.meter.sending < 4 * 150ms
}
