// The answers that a station has given at one listening moment, and that have brought no batch.
//
// Each answer keeps the station awake for the next frame. So without a limit, a caller that can't
// hear them would be answered for as long as its call lasts.

import ./reading { Address }

const answers_per_caller = 3
const most_callers = 3

data Place { caller: Address, count: Int where 1 <= it <= answers_per_caller }

// The listening moments are numbered from the station's start.
pub type Answers { moment: Int = 0, places: [Place?; most_callers] = [none; most_callers] }
  claim every i in 0..most_callers {
    every j in 0..i {
      @places[i] is none or @places[i]?.caller != @places[j]?.caller
    }
  }

pub fn Answers.new() -> Answers { Answers {} }

// Counts one more answer to a caller, or returns false if it's to have no more at this moment.
pub fn Answers.grant(edit self, moment: Int, caller: Address) -> Bool {
  claim result == (old self).allows(moment, caller)
  claim if result { @adds(old self, moment, caller) } else { self == old self }

  if moment != @moment { self = Answers { moment } }
  index = @find(caller) else @places.find_where(place => place is none) else return false
  count = @places[index]?.count else 0
  if count == answers_per_caller { return false }
  @places[index] = Place { caller, count: count + 1 }
  true
}

// A batch shows that its sender has heard an answer.
pub fn Answers.note_batch(edit self, caller: Address) {
  claim @clears(old self, caller)

  if @find(caller) is some(index) { @places[index] = none }
}

fn Answers.find(self, caller: Address) -> Size? {
  @places.find_where(place => place?.caller == caller)
}

// How many answers a caller has had at a listening moment, since its last batch.
pub spec fn Answers.count(self, moment: Int, caller: Address) -> Int {
  if moment != @moment { return 0 }
  @places.sum(place => if place is some(used) and used.caller == caller { used.count } else { 0 })
}

// Whether a caller has had fewer than three, and if it has had none, fewer than three others have.
pub spec fn Answers.allows(self, moment: Int, caller: Address) -> Bool {
  callers = if moment == @moment { @places.count(place => place is not none) } else { 0 }
  0 < @count(moment, caller) < 3 or (@count(moment, caller) == 0 and callers < 3)
}

// Whether these are some earlier answers, with just one more.
pub spec fn Answers.adds(self, before: Answers, moment: Int, caller: Address) -> Bool {
  @moment == moment and every other: Address {
    @count(moment, other) == before.count(moment, other) + Int(other == caller)
  }
}

// Whether these are some earlier answers, without those to one caller.
pub spec fn Answers.clears(self, before: Answers, caller: Address) -> Bool {
  @moment == before.moment and every other: Address {
    @count(@moment, other) == if other == caller { 0 } else { before.count(@moment, other) }
  }
}
