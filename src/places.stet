// The order that the late list and the open list share.
import server/store
import ./calendar { BusinessTime }
import ./ticket { Ticket }

// A ticket's time left and its id, which decide its place on a list. So the most overdue come
// first, and a tie goes to the oldest.
pub type Place = (Int, Text)

pub fn place_of(id: Str, ticket: Ticket, now: BusinessTime) -> Place { (ticket.ms_left(now), id) }

// How many tickets are on a list, and the first few of them.
pub data Listing { total: Int = 0, first: List<Place> = [] }

// Some of the `running` or the `stopped` index, each of which has its tickets in that order.
pub type IndexRange = store.Iter<Text, Ticket, store.InMemory, store.ByIndex<(Int, Text)>>
