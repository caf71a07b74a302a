import ../geometry { Spot }
import ../helpers { down_local }

fn tag_at(post: F64, is_turned: Bool) -> Spot {
  beside(post, tag_offset(Cut(down_local), post, is_turned))
}

// A tag is 104 long and 28 wide. Those of Alder and Birch share the land between two rows.
test "the tags of trains near Alder and Birch never cover each other" {
  is_turned = each(false, true)
  alder = tag_at(F64(each(20..=52)) / 2.0, is_turned)
  birch = tag_at(F64(each(76..=114)) / 2.0, is_turned)
  expect (alder.x - birch.x).abs() > 104.0 or (alder.y - birch.y).abs() > 28.0
}
