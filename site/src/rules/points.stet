// An idea's size and a release's capacity, which are both in points.

pub const max_points = 999
pub const max_capacity = 99_999

pub type Points = Int where 1 <= it <= max_points
pub type Capacity = Int where 1 <= it <= max_capacity
