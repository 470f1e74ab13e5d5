// A mode's shape, which is how the maker and the report name it. It has `diameters` still lines
// across the head, which is its Bessel order, and `circles` still circles, counting the rim.
pub data Shape { diameters: Int, circles: Int }

pub Shape is Shown {
  fn text(self) -> Text { "({@diameters},{@circles})" }
}

// An ideal head's lowest pitch has this shape.
pub const lowest = Shape { diameters: 0, circles: 1 }
