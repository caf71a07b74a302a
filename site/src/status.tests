import ./cut { join }
import ./helpers { down_local }
import ./line { Cell }

// Moves the cut south, until its north end is at this post.
fn moved(take cut: Cut, post: Int) -> Cut {
  while cut.front(:north).post < post {
    cut.begin_stride(:south, Cell { post: cut.front(:south).post + 1 }, 1)
    cut.roll()
  }

  cut
}

test "the roster says what stops a train from being delivered" {
  whole = Cut(down_local)
  (rear, front) = whole.split(1)
  stranger = moved(Cut(Train { ..down_local, number: 13, length: 2 }), 0)
  shuffled = join(front, moved(rear, 0))
  expect consist_problem(down_local, whole) is none and whole.may_leave(:south)
  expect consist_problem(down_local, front) == "1 car missing"
  expect consist_problem(down_local, join(whole, stranger)) == "2 cars too many"
  expect consist_problem(down_local, shuffled) == "Cars out of order"
    and not shuffled.may_leave(:south)
}
