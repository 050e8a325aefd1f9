// Finds room for round labels beside the dots that they name.

pub data Spot { x: F64, y: F64 }

const spacing = 19.0

fn Spot.distance(self, other: Spot) -> F64 { (@x - other.x).hypot(@y - other.y) }

fn Spot.is_on_plot(self) -> Bool { 95.0 <= @x <= 935.0 and 125.0 <= @y <= 560.0 }

// Returns a spot for each dot's label, clear of the dots and of the other labels. Earlier dots get
// nearer spots, and above is better than below, where the funnel is. There's room for 20 anywhere.
pub fn place(dots: [Spot]) -> List<Spot> {
  var taken = copy dots
  for dot in dots {
    var free = List<Spot>()
    for across in -13..=13 {
      for down in -13..=13 {
        spot = Spot {
          x: dot.x + F64(across) * (spacing + 1.0),
          y: dot.y + F64(down) * (spacing + 1.0),
        }

        if spot.is_on_plot() and taken.all(other => spot.distance(other) >= spacing) {
          free.push(spot)
        }
      }
    }

    taken.push(
      free.min_by(spot => spot.distance(dot) + 0.6 * (spot.y - dot.y)) else panic("there's room")
    )
  }

  taken.split_off(dots.size)
}

expect place([Spot { x: 300.0, y: 300.0 }]) == [Spot { x: 300.0, y: 280.0 }]

test "twenty labels don't overlap, even if their dots are bunched in a corner" {
  gap = each(0.0, 3.0, 30.0)
  dots = List.filled_by(20, i => Spot { x: 920.0 - gap * F64(i % 5), y: 150.0 + gap * F64(i / 5) })
  spots = place(dots)
  for i, spot in spots {
    expect spot.is_on_plot() and dots.all(dot => spot.distance(dot) >= 18.0)
    expect spots[..i].all(other => spot.distance(other) >= 18.0)
  }
}
