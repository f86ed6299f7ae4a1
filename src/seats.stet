// Gives each open session a number that no other has. The numbers are used again, so whatever is
// kept for each seat grows only with the most sessions that have been open at once.

pub shared port Seats = Seating { occupy, vacate }

pub type Seating { free: List<Int> = [], count: Int = 0 }

pub fn Seating.new() -> Seating { Seating {} }

// The number is taken until this is dropped.
pub unique type Seat { pub readonly number: Int } cleanup Seats.vacate(number)

pub fn Seating.occupy(edit self) -> Seat {
  if @free.pop() is some(number) { return Seat { number } }
  @count += 1
  Seat { number: @count }
}

fn Seating.vacate(edit self, number: Int) { @free.push(number) }
