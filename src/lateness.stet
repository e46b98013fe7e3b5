// The open tickets that are late. That includes one that awaits its customer, so that a question
// can't hide it.
import ./calendar { BusinessTime, ms_per_minute }
import ./places { IndexRange, Listing, Place, place_of }
import ./state { State }

// `first` has `count` tickets, or all of them if there are fewer.
pub fn late_list(state: State, now: BusinessTime, count: Int) -> Listing {
  require count >= 0

  Listing { total: late_count(state, now), first: late_tickets(state, now, count) }
}

spec fn is_open_at(state: State, now: BusinessTime, place: Place) -> Bool {
  state.tickets.row(place.1) is some(ticket) and ticket.is_open() and ticket.ms_left(now) == place.0
}

spec fn is_after(place: Place, last: Place?) -> Bool {
  if last is some(earlier) { earlier < place } else { true }
}

// Returns the first `count` late tickets, or all of them if there are fewer. It reads no others.
pub fn late_tickets(state: State, now: BusinessTime, count: Int) -> List<Place> {
  require count >= 0
  claim every place in result {
    is_open_at(state, now, place) and state.tickets.row(place.1)?.is_late(now) == true
  }

  claim every j in 0..result.size {
    every i in 0..j { result[i] < result[j] }
  }

  claim every id: Text {
    if state.tickets.row(id) is some(ticket) and ticket.is_open() and ticket.is_late(now) {
      result.has((ticket.ms_left(now), id))
        or (result.size == count and is_after((ticket.ms_left(now), id), result.last()))
    }
  }

  var found = List<Place>()
  while found.size < count {
    // No open ticket has been passed over.
    invariant every id: Text {
      if state.tickets.row(id) is some(ticket) and ticket.is_open() {
        found.has((ticket.ms_left(now), id)) or is_after((ticket.ms_left(now), id), found.last())
      }
    }

    next = next_open(state, now, found.last()) else break
    if next.0 > late_at { break }
    found.push(next)
  }

  found
}

// A ticket with this much time left, or less, shows a whole minute more than it was promised.
const late_at = -ms_per_minute

// The store promises nothing about `count` on a range of an index, so this claim can only be
// tested. What's in the two ranges is proved, by `ranges_have_the_late`.
pub fn late_count(state: State, now: BusinessTime) -> Int {
  tested claim result
    == state.tickets.entries().count(((_, ticket)) => ticket.is_open() and ticket.is_late(now))

  late_running(state, now).count() + late_stopped(state).count()
}

fn late_running(state: State, now: BusinessTime) -> IndexRange {
  state.tickets.all_by(it => it.running).through(now + late_at)
}

fn late_stopped(state: State) -> IndexRange {
  state.tickets.all_by(it => it.stopped).through(late_at)
}

// A ticket is open if it's running or awaits its customer, so between them, the ranges have just
// the open tickets that are late, and none is in both.
pub proof fn ranges_have_the_late(state: State, now: BusinessTime, id: Text) {
  claim late_running(state, now).keys().has(id)
    == (state.tickets.row(id) is some(ticket)
      and ticket.status is :running(_)
      and ticket.is_late(now))
  claim late_stopped(state).keys().has(id)
    == (state.tickets.row(id) is some(ticket)
      and ticket.status is :awaiting_customer
      and ticket.is_late(now))
}

// Returns the first place after `last` that an open ticket has.
fn next_open(state: State, now: BusinessTime, last: Place?) -> Place? {
  claim if result is some(place) { is_open_at(state, now, place) and is_after(place, last) }
  claim every id: Text {
    if state.tickets.row(id) is some(other)
        and other.is_open()
        and is_after((other.ms_left(now), id), last) {
      result is some(place) and place <= (other.ms_left(now), id)
    }
  }

  running = next_running(state, now, last) else return next_stopped(state, now, last)
  stopped = next_stopped(state, now, last) else return running
  if running < stopped { running } else { stopped }
}

fn next_running(state: State, now: BusinessTime, last: Place?) -> Place? {
  claim if result is some(place) { is_open_at(state, now, place) and is_after(place, last) }
  claim every id: Text {
    if state.tickets.row(id) is some(other)
        and other.status is :running(_)
        and is_after((other.ms_left(now), id), last) {
      result is some(place) and place <= (other.ms_left(now), id)
    }
  }

  key: Place? = if last is some((ms_left, id)) { (now + ms_left, id) } else { none }
  id = try state.tickets.all_by(it => it.running).after(key).limit(1).keys().first()
  look_up_place(state, now, id)
}

fn next_stopped(state: State, now: BusinessTime, last: Place?) -> Place? {
  claim if result is some(place) { is_open_at(state, now, place) and is_after(place, last) }
  claim every id: Text {
    if state.tickets.row(id) is some(other)
        and other.status is :awaiting_customer
        and is_after((other.ms_left(now), id), last) {
      result is some(place) and place <= (other.ms_left(now), id)
    }
  }

  id = try state.tickets.all_by(it => it.stopped).after(last).limit(1).keys().first()
  look_up_place(state, now, id)
}

fn look_up_place(state: State, now: BusinessTime, id: Text) -> Place {
  place_of(id, state.tickets.get(id) else panic("the index has it"), now)
}
