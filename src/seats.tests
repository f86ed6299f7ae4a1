test "no two sessions share a seat, and one that's been left is used again" with Seats = Seating() {
  first = Seats.occupy()
  for _ in 0..3 {
    second = Seats.occupy()
    third = Seats.occupy()
    expect [first.number, second.number, third.number].sorted() == [1, 2, 3]
  }
}
