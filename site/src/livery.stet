// Every car wears its own train's color, so that mixed cuts can be sorted out again.
import ./train { Train }

pub fn color_of(train: Train) -> Literal { color_for(train.number) }

// Each number that a timetable can give has a color of its own.
table color_for(number: Int) -> Literal {
  11   => "#2563c9"
  12   => "#7a4bc4"
  15   => "#5a55d6"
  16   => "#9a3bb8"
  17   => "#4b6f8a"
  18   => "#0e7c86"
  21   => "#34508c"
  22   => "#1580b8"
  23   => "#0b5a52"
  24   => "#5b21a6"
  41   => "#7d4f7a"
  42   => "#9a7209"
  43   => "#c2570c"
  44   => "#a3286b"
  47   => "#8a5a2b"
  48   => "#5f5a52"
  49   => "#d0358f"
  50   => "#3d5410"
  53   => "#6f7016"
  54   => "#8f3b32"
  else => panic("No timetable has a train {number}.")
}
