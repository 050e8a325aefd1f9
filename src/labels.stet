// Finds room for labels beside the dots that they name.
import ./layout { Area, Spot, bottom, left, own_dot_radius, page_width, right, strip }
import ./text_width

const badge_spacing = 19.0

// A badge stays off the axes' numbers, but may be a little right of the plot, or above the strip.
fn is_on_plot(badge: Spot) -> Bool {
  left + 5.0 <= badge.x <= right + 15.0 and strip - 25.0 <= badge.y <= bottom
}

// Returns a spot for each dot's badge, clear of the dots and of the other badges. Earlier dots get
// nearer spots, and above is better than below, where the funnel is. There's room for 20 anywhere.
pub fn place_badges(dots: [Spot]) -> List<Spot> {
  var taken = copy dots
  for dot in dots {
    var free = List<Spot>()
    for across in -13..=13 {
      for down in -13..=13 {
        spot = Spot {
          x: dot.x + F64(across) * (badge_spacing + 1.0),
          y: dot.y + F64(down) * (badge_spacing + 1.0),
        }

        if is_on_plot(spot) and taken.all(other => spot.distance(other) >= badge_spacing) {
          free.push(spot)
        }
      }
    }

    taken.push(
      free.min_by(spot => spot.distance(dot) + 0.6 * (spot.y - dot.y)) else panic("there's room")
    )
  }

  taken.split_off(dots.size)
}

// Which part of a line of text is put at its position.
pub table Anchor | class: Str | share_to_middle: F64 {
  start          | ""         | 0.5
  middle         | "middle"   | 0.0
  end            | "end"      | -0.5
}

// Where a line of text goes, measured from the dot that it names.
pub data Placement { across: F64, down: F64 = 0.0, anchor: Anchor }

const on_right = Placement { across: 18.0, anchor: :start }
const on_left = Placement { across: -18.0, anchor: :end }

// A dot's longest label takes about this much room beside it.
const room_beside = 220.0

// On the right, unless it might run off the page.
pub fn beside(dot: Spot) -> Placement {
  if dot.x < page_width - room_beside { on_right } else { on_left }
}

// Places a label on the far side of its dot from another one. So it's no nearer that one, and
// covers neither of them nor a line between them.
pub fn away_from(other: Spot, dot: Spot, label: Str, taken: [Area]) -> Placement {
  width = text_width.of_dot_label(label)
  places = places_away_from(other, dot, width)
  places.first_where(one => one.has_room(dot, width, taken)) else panic("there's room")
}

// A label that's this far above or below its dot is clear of another dot that's level with it.
const clearance = 22

// This is far enough to get past a limit's bar and several of the axes' texts, one after another.
const furthest_reach = 150

// A label that's level with two dots that touch could be taken for either's. So it's moved by this
// much, which is half a line.
const nudge = 9.0

// The best come first: beside the dot, and then further and further above or below it.
fn places_away_from(other: Spot, dot: Spot, width: F64) -> List<Placement> {
  side = if other.x == dot.x { beside(dot) } else if other.x < dot.x { on_right } else { on_left }
  downward = if other.y < dot.y { 1.0 } else { -1.0 }

  var places = List<Placement>()
  if other.y != dot.y and dot.distance(other) < F64(clearance) {
    places.push(Placement { ..side, down: nudge * downward })
  }

  places.push(side)

  // Above or below, it leans to that same side until just its end is over the dot, or else is
  // centered. Either way, it's moved as far as it takes to stay on the page.
  (least, most) = leeway(dot, width)
  lean = (width - 2.0 * own_dot_radius) * side.anchor.share_to_middle
  leanings = [lean, 0.0].map(one => one.clamp(least, most))
  for reach in clearance..furthest_reach by 4 {
    for across in leanings {
      places.push(Placement { across, down: F64(reach) * downward, anchor: :middle })
    }
  }

  places
}

const label_height = 16.0

// How far a label's white outline reaches beyond its letters.
const outline = 2.0

fn Placement.has_room(self, dot: Spot, width: F64, taken: [Area]) -> Bool {
  (least, most) = leeway(dot, width)
  across = @across + width * @anchor.share_to_middle
  with_outline = Area {
    middle: Spot { x: dot.x + across, y: dot.y + @down },
    width: width + 2.0 * outline,
    height: label_height + 2.0 * outline,
  }

  least <= across <= most and not taken.any(area => area.overlaps(with_outline))
}

// The least and the most that a label's middle may be to the right of its dot.
fn leeway(dot: Spot, width: F64) -> (F64, F64) {
  (-slack(dot.x, width), slack(page_width - dot.x, width))
}

const page_border = 16.0

// How far a label's middle may go from its dot toward an edge of the page. It leaves a border
// there, unless it needs that to be centered on the dot.
fn slack(to_edge: F64, width: F64) -> F64 {
  room = to_edge - width / 2.0
  min(room, max(room - page_border, 0.0))
}

expect place_badges([Spot { x: 300.0, y: 300.0 }]) == [Spot { x: 300.0, y: 280.0 }]

test "twenty badges don't overlap, even if their dots are bunched in a corner" {
  gap = each(0.0, 3.0, 30.0)
  dots = List.filled_by(20, i => Spot { x: 920.0 - gap * F64(i % 5), y: 150.0 + gap * F64(i / 5) })
  spots = place_badges(dots)
  for i, spot in spots {
    expect is_on_plot(spot) and dots.all(dot => spot.distance(dot) >= 18.0)
    expect spots[..i].all(other => spot.distance(other) >= 18.0)
  }
}
