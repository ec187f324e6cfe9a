// The memory that all maps share. A map asks for room before it grows, because the runtime's own
// answer to a shortage is to reset the connection.
import tasks { Notify }
import ./limits

// A square that's waiting to be split takes 24 bytes. The rest is for the smaller buffers that a
// map has outgrown, which aren't freed at once, and to spare.
const square_bytes = 60

// A map's buffer of waiting squares doubles whenever it's full, so that's how it's given room.
fn places_for(squares: Size) -> Size {
  claim result >= squares

  var places = 1
  while places < squares { places *= 2 }
  places
}

// Room for one map's waiting squares. It's given back when it's dropped, however the map ends.
pub unique type Share { id: Notify, pub readonly squares: Size } cleanup Room.release(id)

// Returns none if there's no room for that many.
pub fn take_share(squares: Size) -> Share? {
  claim if result is some(share) { share.squares >= squares }

  var share = Share { id: Notify.new(), squares: 0 }
  if share.grow_to(squares) { share } else { none }
}

// Returns false if there's no room for that many. A share never shrinks, since its buffer doesn't.
pub fn Share.grow_to(edit self, squares: Size) -> Bool {
  claim result == (@squares >= squares), @squares >= old @squares
  claim if @squares > old @squares { Room.hold(@id, @squares) returned true }
  claim if not result { Room.hold returned false }

  if squares <= @squares { return true }
  places = places_for(squares)
  if not Room.hold(@id, places) { return false }
  @squares = places
  true
}

pub shared port Room = Ledger { hold, release }

// It counts in squares.
pub type Ledger { capacity: Size, used: Size = 0, shares: Map<Notify, Size> = Map() }
  claim @used == @shares.values().sum(), @used <= @capacity

pub fn Ledger.new(capacity: Size) -> Ledger { Ledger { capacity } }

pub fn Ledger.for_process() -> Ledger { Ledger.new(limits.memory_for_maps() / square_bytes) }

// Sets the size of a share, unless that wouldn't fit.
fn Ledger.hold(edit self, id: Notify, squares: Size) -> Bool {
  claim never panics

  others = @used - (@shares.get(id) else 0)
  if squares > @capacity - others { return false }
  @shares[id] = squares
  @used = others + squares
  true
}

fn Ledger.release(edit self, id: Notify) {
  claim never panics

  @used -= @shares.swap_remove(id) else 0
}
