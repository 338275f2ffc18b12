// The geometry of a survey's grid.

pub const max_side = 2048

pub type Side = Int where 1 <= it <= max_side

pub data Grid { width: Side, height: Side }

pub fn Grid.area(self) -> Size { @width * @height }
