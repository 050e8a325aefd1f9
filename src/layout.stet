// The measures that the page, the plot and the labels have to agree on. They're in pixels, from the
// page's top left corner.

pub const page_width = 960.0

// The headings, the table and the small print are between these.
pub const text_left = 30
pub const text_right = 920

// The plot's edges.
pub const left = 90.0
pub const right = F64(text_right)
pub const top = 170.0
pub const bottom = 560.0

// The middle of the strip above the plot, for the dots that are too high for it.
pub const strip = top - 20.0

// Of a seller's dot in their own copy.
pub const own_dot_radius = 8.0

pub data Spot { x: F64, y: F64 }
pub data Area { middle: Spot, width: F64, height: F64 }

pub fn Spot.distance(self, other: Spot) -> F64 { (@x - other.x).hypot(@y - other.y) }

pub fn Area.overlaps(self, other: Area) -> Bool {
  (@middle.x - other.middle.x).abs() < (@width + other.width) / 2.0
    and (@middle.y - other.middle.y).abs() < (@height + other.height) / 2.0
}
