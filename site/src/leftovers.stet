// The cars that a write-off leaves on the line, and the warning about them.
import ./railroad { Railroad }
import ./story { whereabouts }
import ./train { Train }

// Where each car stands that belongs with an engine in this train's cut, but won't go with it.
fn posts_left(railroad: Railroad, train: Train) -> List<Int> {
  departing = railroad.cut_of(train) else panic("Only a train on the line can be written off.")
  var posts = List<Int>()
  for cut in railroad.cuts {
    if cut == departing or cut.is_leaving { continue }
    for index, car in cut.cars {
      if departing.cars.has(car.train.engine()) { posts.push(cut.cell_of(index).post) }
    }
  }

  posts.sorted()
}

// This is none if writing the train off would leave nothing behind.
pub fn warning(railroad: Railroad, train: Train) -> Text? {
  places = posts_left(railroad, train).map(whereabouts)
  first = try places.first()
  var counts = Map<Text, Int>()
  for place in places { counts.get_or_insert(place, 0) += 1 }
  at = if counts.size == 1 {
    first
  } else {
    "({counts.map((place, count) => "{count} {place}").join(", ")})"
  }

  "{places.size.with_noun("car", "cars")} will be left {at}, and will block the track until "
    + "another engine moves {if places.size == 1 { "it" } else { "them" }}."
}
