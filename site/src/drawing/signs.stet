// Where arrows cross, one sign can hide another. Such signs slide apart along their arrows.
import ./cards { Card }
import ./curves { Curve }
import ./geometry { Area, Point, bounds }

// Two signs overlap if their centers are nearer than this.
const sign_width = 24.0

// Signs that are this far apart are clear of each other's delay marks too.
const ample_spacing = 46.0

// A sign keeps clear of other arrows' heads and delay marks, or failing that, just of their lines.
const arrow_gaps = [22.0, 14.0]

// An arrow as short straight stretches. `reach` has all that's near them, and is quicker to try.
data Track { points: List<Point>, reach: Area }

// For each square of the board, the arrows whose signs are near it, or have been.
type Grid { squares: Map<Int, List<Int>> = Map() }

fn square_at(x: F64, y: F64) -> Int {
  (column, row) = (x / (2.0 * sign_width), y / (2.0 * sign_width))
  (column.floor() * 100_000.0 + row.floor()).to_int_clamped()
}

fn Grid.add(edit self, arrow: Int, sign: Point) {
  for x in [sign.x - sign_width, sign.x + sign_width] {
    for y in [sign.y - sign_width, sign.y + sign_width] {
      @squares.get_or_insert(square_at(x, y), []).push(arrow)
    }
  }
}

fn Grid.near(self, place: Point) -> [Int] { @squares.get(square_at(place.x, place.y)) else [] }

// A sign that overlaps no other stays in the middle of its arrow, and none slides onto it.
pub fn slide_signs_apart(edit curves: List<Curve>, cards: [Card]) {
  middles = curves.map(curve => curve.sign())
  tracks = curves.map(curve => {
    points = curve.samples()
    Track { points, reach: bounds(points, margin: sign_width) }
  })

  var signs = copy middles, grid = Grid {}
  for at, middle in middles { grid.add(at, middle) }
  for at, middle in middles {
    rivals = grid.near(middle)
      .filter(other => other != at and overlap(middles[other], middle))
      .map(other => signs[other])
    if rivals.is_empty() { continue }
    reach = tracks[at].reach
    nearby = cards.filter(card => card.area.distance_to(middle) < reach.width + reach.height)
    free = curves[at].sign_shares().filter(share => {
      place = curves[at].at(share)
      grid.near(place)
          .all(other => not overlap(signs[other], place) or overlap(middles[other], middle))
        and nearby.all(card => card.area.distance_to(place) >= sign_width / 2.0)
    })

    curves[at].sign_share = best_share(curves[at], free, rivals, tracks, at) else continue
    signs[at] = curves[at].sign()
    grid.add(at, signs[at])
  }
}

fn overlap(one: Point, other: Point) -> Bool { one.distance_to(other) < sign_width }

// The first share that's clear of the rival signs and the other arrows. If there's none, it's the
// one that gets furthest from the rivals, which may then do the rest.
fn best_share(curve: Curve, shares: [F64], rivals: [Point], tracks: [Track], own: Int) -> F64? {
  spaced = shares.map(share => {
    place = curve.at(share)
    (share, rivals.map(sign => sign.distance_to(place)).min() else ample_spacing)
  })

  for gap in arrow_gaps {
    for (share, spacing) in spaced {
      if spacing > sign_width + 4.0 and is_clear(curve.at(share), gap, tracks, own) { return share }
    }
  }

  spaced.min_by(((_, spacing)) => -min(spacing, ample_spacing))?.0
}

fn is_clear(place: Point, gap: F64, tracks: [Track], own: Int) -> Bool {
  for at, track in tracks {
    if at == own or not track.reach.has(place) { continue }
    for end in 1..track.points.size {
      if place.distance_to_line(track.points[end - 1], track.points[end]) < gap { return false }
    }
  }

  true
}
