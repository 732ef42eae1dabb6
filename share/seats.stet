// A side has two customers, and so two of most things.

// The customer in the first seat is favored by the sheet's first tie.
pub type Seat = first | second

pub table Seat.other(self) -> Seat {
  :first  => :second
  :second => :first
}

claim every seat: Seat { seat.other() != seat }

pub data Pair<T> { first: T, second: T }

pub fn Pair.at<T>(self, seat: Seat) -> read T {
  match seat {
    :first => @first
    :second => @second
  }
}

pub fn Pair.set<T>(edit self, seat: Seat, take value: T) {
  match seat {
    :first => @first = value
    :second => @second = value
  }
}
