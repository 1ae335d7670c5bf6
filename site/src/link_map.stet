// Lays out the map of one entry. The links that come through it fan in from the left, and the hops
// that it goes on to are stacked on the right.
import ./file_tree { Id }
import ./resolver { Outcome }
import ./survey { Survey, Visitor }

const max_rows = 5
const max_columns = 4

pub type Subject = visitor(Id) | center(Id) | hop(Id) | more_hops(Int) | ending(Outcome)

// A card's row may be between two others, so that it can sit level with the middle of a fan.
pub data Spot { column: Int, row: F64 }
pub data Card { subject: Subject, spot: Spot }

// `goes_elsewhere` is for a link that comes this way, but doesn't end where the center does.
pub data Wire { from: Spot, to: Spot, goes_elsewhere: Bool = false }

// The center's card comes first.
pub data LinkMap { cards: List<Card>, wires: List<Wire>, columns: Int, rows: Int, left_out: Int }

pub fn lay_out(survey: Survey, center: Id, visitors: [Visitor]) -> LinkMap {
  onward = onward_from(survey, center)
  onward_columns = min(onward.size, 1)
  var fan = Fan { max_depth: max_columns - 1 - onward_columns }
  _ = fan.add_visitors(visitors, none, 1)

  rows = max(max(fan.rows, onward.size), 1)
  middle = Spot { column: fan.depth(), row: F64(rows - 1) / 2.0 }
  var map = LinkMap {
    cards: [Card { subject: :center(center), spot: middle }],
    wires: [],
    columns: middle.column + 1 + onward_columns,
    rows,
    left_out: visitors.size - fan.placed.size,
  }

  map.add_fan(fan, middle, survey, center)
  map.add_onward(onward, middle)
  map
}

fn LinkMap.add_fan(edit self, fan: Fan, middle: Spot, survey: Survey, center: Id) {
  for link, place in fan.placed {
    spot = fan.spot(link, middle)
    to = if place.via is some(next) { fan.spot(next, middle) } else { middle }
    @cards.push(Card { subject: :visitor(link), spot })
    @wires.push(Wire {
      from: spot,
      to,
      goes_elsewhere: survey.destination(link) != survey.destination(center),
    })
  }
}

fn LinkMap.add_onward(edit self, subjects: [Subject], middle: Spot) {
  top = middle.row - F64(subjects.size - 1) / 2.0
  var from = middle
  for index, subject in subjects {
    spot = Spot { column: middle.column + 1, row: top + F64(index) }
    @cards.push(Card { subject, spot })
    @wires.push(Wire { from, to: spot })
    from = spot
  }
}

fn onward_from(survey: Survey, center: Id) -> List<Subject> {
  trail = survey.trails.get(center) else return []
  var subjects =
    trail.steps[1..].filter(step => step.action is :follow).map(step => Subject.hop(step.at))
  if subjects.size >= max_rows {
    hidden = subjects.size - (max_rows - 2)
    subjects.truncate(max_rows - 2)
    subjects.push(:more_hops(hidden))
  }

  subjects + [Subject.ending(trail.outcome)]
}

type Place { depth: Int, row: F64, via: Id? }
type Fan { max_depth: Int, rows: Int = 0, placed: Map<Id, Place> = Map() }

// Places the visitors that come by way of `via`, and returns the row that's level with them.
fn Fan.add_visitors(edit self, visitors: [Visitor], via: Id?, depth: Int) -> F64? {
  var used = List<F64>()
  for visitor in visitors {
    if depth > @max_depth or @rows == max_rows { break }
    if visitor.via != via { continue }
    row = @add_visitors(visitors, visitor.link, depth + 1) else @new_row()
    @placed[visitor.link] = Place { depth, row, via }
    used.push(row)
  }

  (try used.first() + try used.last()) / 2.0
}

fn Fan.new_row(edit self) -> F64 {
  @rows += 1
  F64(@rows - 1)
}

fn Fan.depth(self) -> Int { @placed.values().map(place => place.depth).max() else 0 }

fn Fan.spot(self, link: Id, middle: Spot) -> Spot {
  place = @placed.get(link) else panic("a link is placed along with those that come by way of it")
  Spot { column: middle.column - place.depth, row: middle.row + place.row - F64(@rows - 1) / 2.0 }
}
