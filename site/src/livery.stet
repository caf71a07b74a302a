// Every car wears its own train's color, so that mixed cuts can be sorted out again. The colors
// come round again after four rounds of trains.
import ./train { Train }

const passenger_colors: [Literal; 8] = [
  "#9a3bb8", "#4b6f8a", "#0e7c86", "#2563c9", "#7a4bc4", "#34508c", "#1580b8", "#5a55d6",
]

const freight_colors: [Literal; 8] = [
  "#5f5a52", "#7d4f7a", "#9a7209", "#c2570c", "#a3286b", "#6f7016", "#8f3b32", "#8a5a2b",
]

pub fn color_of(train: Train) -> Literal {
  colors = if train.kind == :passenger { passenger_colors } else { freight_colors }
  colors[train.number.floor_mod(colors.size)]
}
