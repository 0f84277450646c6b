// Whose turn it is. Neighbors with alarms due go first, and otherwise the one whose last turn was
// longest ago. But alarms that may never get through only go ahead of routine readings once, or
// they could take all the turns.

part of station

// Which neighbors are in line if all that they have due is routine. A time is when their readings
// must have been due by.
type RoutineLine = everybody | due_by(Duration) | lost_and_due_by(Duration) | nobody

// Whom a neighbor's due alarms leave in line. Readings that were due by its last turn have already
// let it go ahead once.
fn line_left_by(link: Link) -> RoutineLine {
  if link.refusals(:urgent).is_full { return :due_by(link.turn_at) }
  if link.tries.is_rationed() { return :lost_and_due_by(link.turn_at) }
  :nobody
}

// Those that are in both lines.
fn RoutineLine.shared_with(self, other: RoutineLine) -> RoutineLine {
  match (self, other) {
    (:everybody, line) | (line, :everybody) => line
    (:nobody, _) | (_, :nobody) => :nobody
    (:due_by(a), :due_by(b)) => :due_by(min(a, b))
    (:due_by(a) | :lost_and_due_by(a), :due_by(b) | :lost_and_due_by(b)) =>
      :lost_and_due_by(min(a, b))
  }
}

// Whether a neighbor may be called next.
fn is_in_line(link: Link, now: Uptime, hold: Duration, line: RoutineLine) -> Bool {
  due = link.due(hold) else return false
  if due > now { return false }
  link.has_unpaused(:urgent, now) or match line {
    :everybody => true
    :due_by(time) => due <= time
    :lost_and_due_by(time) => link.tries.is_lost() and due <= time
    :nobody => false
  }
}

// Whom all the alarms that are due leave in line.
inline fn Station.routine_line(self, now: Uptime) -> RoutineLine {
  claim every link in @links { is_in_line(link, now, @hold, result) == @may_call(now, link) }

  var line = RoutineLine.everybody
  for index, link in @links {
    // The line has those that each of the links so far leaves in it.
    invariant every other in @links {
      is_in_line(other, now, @hold, line)
        == (other.is_due(now, @hold) and every i in 0..index {
          not @links[i].has_any_alarm_due(now)
            or is_in_line(other, now, @hold, line_left_by(@links[i]))
        })
    }

    if not link.has_any_alarm_due(now) { continue }
    line = line.shared_with(line_left_by(link))
    if line is :nobody { break }
  }

  line
}

// Picks the link whose last turn was longest ago, among those that may be called.
fn Station.choose(self, now: Uptime) -> Size? {
  claim if result is some(index) { index < @links.size and @has_turn(now, @links[index]) }
  claim if result is none {
    every link in @links { not link.is_due(now, @hold) }
  }

  line = @routine_line(now)
  var best: Size? = none
  for index, link in @links {
    // Of the links so far, best is the one that would have the turn.
    invariant if best is some(at) { at < index and @may_call(now, @links[at]) }
    invariant every i in 0..index {
      if @may_call(now, @links[i]) { best is some(at) and @links[at].turn_at <= @links[i].turn_at }
    }

    if not is_in_line(link, now, @hold, line) { continue }
    if best is some(other) and @links[other].turn_at <= link.turn_at { continue }
    best = index
  }

  best
}

// The link to call next, while it's the turn of the one at first. Another goes ahead if it may be
// called, and its call would be over in time.
fn Station.soonest(self, now: Uptime, first: Size) -> Size {
  proved require first < @links.size and @may_call(now, @links[first])

  claim result < @links.size and @may_go(now, @links[result], @links[first])
  claim every link in @links {
    if @may_go(now, link, @links[first]) {
      @first_window(now, @links[result]).from <= @first_window(now, link).from
    }
  }

  line = @routine_line(now)
  turn_from = @first_window(now, @links[first]).from
  var best = first, best_from = turn_from
  for index, link in @links {
    // Of the links so far that may go, none has an earlier window than best.
    invariant best < @links.size
      and best_from == @first_window(now, @links[best]).from
      and best_from <= turn_from
      and every i in 0..index {
        if @may_go(now, @links[i], @links[first]) {
          best_from <= @first_window(now, @links[i]).from
        }
      }

    if not is_in_line(link, now, @hold, line) { continue }
    window = @first_window(now, link)
    if window.from < best_from and window.until + @handover() <= turn_from {
      best = index
      best_from = window.from
    }
  }

  best
}

// Whether a routine delivery should stop for an alarm. Refused ones may be due all the time, and
// would cut every delivery to one batch.
fn Station.has_unrefused_alarm_due(self, now: Uptime, apart_from: Address? = none) -> Bool {
  claim result == @is_unrefused_alarm_ready(now, apart_from)

  @links.any(link => {
    link.address != apart_from
      and link.has_any_alarm_due(now)
      and not link.refusals(:urgent).is_full
  })
}
