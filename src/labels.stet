// Finds room for labels beside the dots that they name.
import ./layout { Area, Spot, bottom, left, page_width, right, strip }
import ./text_width

const spacing = 19.0

// A badge stays off the axes' numbers, but may be a little right of the plot, or above the strip.
fn is_on_plot(badge: Spot) -> Bool {
  left + 5.0 <= badge.x <= right + 15.0 and strip - 25.0 <= badge.y <= bottom
}

// Returns a spot for each dot's badge, clear of the dots and of the other badges. Earlier dots get
// nearer spots, and above is better than below, where the funnel is. There's room for 20 anywhere.
pub fn place(dots: [Spot]) -> List<Spot> {
  var taken = copy dots
  for dot in dots {
    var free = List<Spot>()
    for across in -13..=13 {
      for down in -13..=13 {
        spot = Spot {
          x: dot.x + F64(across) * (spacing + 1.0),
          y: dot.y + F64(down) * (spacing + 1.0),
        }

        if is_on_plot(spot) and taken.all(other => spot.distance(other) >= spacing) {
          free.push(spot)
        }
      }
    }

    taken.push(
      free.min_by(spot => spot.distance(dot) + 0.6 * (spot.y - dot.y)) else panic("there's room")
    )
  }

  taken.split_off(dots.size)
}

// Which part of a line of text is put at its position.
pub table Anchor | class: Str | share_to_middle: F64 {
  start          | ""         | 0.5
  middle         | "middle"   | 0.0
  end            | "end"      | -0.5
}

// Where a line of text goes, measured from the dot that it names.
pub data Placement { across: F64, down: F64 = 0.0, anchor: Anchor }

const on_right = Placement { across: 18.0, anchor: :start }
const on_left = Placement { across: -18.0, anchor: :end }

// A label that's this far above or below its dot is clear of another dot that's level with it.
const clearance = 22

// A dot's longest label takes about this much room beside it.
const room_beside = 220.0

// On the right, unless it might run off the page.
pub fn beside(dot: Spot) -> Placement {
  if dot.x < page_width - room_beside { on_right } else { on_left }
}

// Places a label on the far side of its dot from another one. So it's no nearer that one, and
// covers neither of them nor a line between them. If there's no room beside the dot, it goes above
// or below.
pub fn away_from(other: Spot, dot: Spot, label: Str, taken: [Area]) -> Placement {
  width = text_width.of_dot_label(label)
  side = if other.x == dot.x { beside(dot) } else if other.x < dot.x { on_right } else { on_left }
  downward = if other.y < dot.y { 1.0 } else { -1.0 }

  // A label that's level with two dots that touch could be taken for either's.
  var choices: List<Placement> = [side]
  if other.y != dot.y and dot.distance(other) < F64(clearance) {
    choices.insert(0, Placement { ..side, down: 9.0 * downward })
  }

  // Above or below, it leans to that same side as far as the page allows, or else is centered.
  (least, most) = (-slack(dot.x, width), slack(page_width - dot.x, width))
  leanings = [(width - 16.0) * side.anchor.share_to_middle, 0.0].map(one => one.clamp(least, most))
  for reach in clearance..150 by 4 {
    for across in leanings {
      choices.push(Placement { across, down: F64(reach) * downward, anchor: :middle })
    }
  }

  found = choices.first_where(choice => {
    across = choice.across + width * choice.anchor.share_to_middle
    middle = Spot { x: dot.x + across, y: dot.y + choice.down }
    with_outline = Area { middle, width: width + 4.0, height: 20.0 }
    least <= across <= most and not taken.any(area => area.overlaps(with_outline))
  })

  found else panic("there's room")
}

// How far a label's middle may go from its dot toward an edge of the page. It leaves a border
// there, unless it needs that to be centered on the dot.
fn slack(to_edge: F64, width: F64) -> F64 {
  room = to_edge - width / 2.0
  min(room, max(room - 16.0, 0.0))
}

expect place([Spot { x: 300.0, y: 300.0 }]) == [Spot { x: 300.0, y: 280.0 }]

test "twenty labels don't overlap, even if their dots are bunched in a corner" {
  gap = each(0.0, 3.0, 30.0)
  dots = List.filled_by(20, i => Spot { x: 920.0 - gap * F64(i % 5), y: 150.0 + gap * F64(i / 5) })
  spots = place(dots)
  for i, spot in spots {
    expect is_on_plot(spot) and dots.all(dot => spot.distance(dot) >= 18.0)
    expect spots[..i].all(other => spot.distance(other) >= 18.0)
  }
}
