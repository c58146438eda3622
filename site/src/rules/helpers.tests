import json
import ./arrow { Arrow, FactorId, Sign }
import ./diagram { Diagram, Factor }
import ./plan { Goal, Move }

pub type SmallId = Int where 0 <= it < 5
pub type Length = Int where 2 <= it <= 5
pub data Link { from: SmallId, to: SmallId, sign: Sign }

// The factors here are called A, B, C and so on, and their ids count from 0.
pub fn name_of(id: FactorId) -> Text { "{Char(u8(65 + id))}" }

pub fn with_factors(count: Int) -> Diagram {
  var diagram = Diagram()
  for id in 0..count { _ = diagram.add_factor(name_of(id), id * 200, id % 2 * 200) }

  diagram
}

// A diagram of five factors, with each of the links that it accepts.
pub fn linked(links: [Link]) -> Diagram {
  var diagram = with_factors(5)
  for link in links {
    diagram.add_arrow(Arrow { from: link.from, to: link.to, sign: link.sign }) catch _ { continue }
  }

  diagram
}

// A ring through all five factors makes sure that there's a loop, and a route between any two.
pub fn ringed(links: List<Link>) -> Diagram {
  ring: List<SmallId> = [0, 1, 2, 3, 4]
  linked(links + ring.map(from => Link { from, to: (from + 1) % 5, sign: :same }))
}

// Reads arrows such as "A+B B-A~", where "-" is opposite and "~" is delayed.
pub fn sketch(arrows: Str) -> Diagram {
  var diagram = with_factors(5)
  for word in arrows.words() {
    diagram.add_arrow(Arrow {
      from: Int(word[0]) - 65,
      to: Int(word[2]) - 65,
      sign: if word[1] == '+' { :same } else { :opposite },
      is_delayed: word.ends_with("~"),
    })
  }

  diagram
}

// Reads a plan such as "E< A+ B- C=", which wants E lower, raises A, lowers B and holds C.
pub fn planned(take diagram: Diagram, plan: Str) -> Diagram {
  for word in plan.words() {
    factor = Int(word[0]) - 65
    match word[1] {
      '>' => diagram.set_goal(Goal { factor, direction: :up })
      '<' => diagram.set_goal(Goal { factor, direction: :down })
      '+' => diagram.set_move(Move { factor, setting: :raise })
      '-' => diagram.set_move(Move { factor, setting: :lower })
      else => diagram.set_move(Move { factor, setting: :hold })
    }
  }

  diagram
}

// Reads loops' names such as "AB:Seesaw ACD:Spiral".
pub fn named(take diagram: Diagram, names: Str) -> Diagram {
  for word in names.words() {
    (factors, name) = word.cut(':')
    diagram.name_loop(factors.bytes.map(letter => Int(letter) - 65), name else "")
  }

  diagram
}

// Every factor raises every other.
pub fn tangle(count: Int) -> Diagram {
  var diagram = with_factors(count)
  for from in 0..count {
    for to in 0..count {
      if from != to { diagram.add_arrow(Arrow { from, to, sign: :same }) }
    }
  }

  diagram
}

// A file such as someone might write by hand, whose first two factors usually make a loop.
pub fn file_with_names(names: List<Text>, arrows: Str = "A+B B+A") -> Text {
  factors = List.filled_by(names.size, id => Factor { id, name: names[id], x: id % 9 * 200, y: 0 })
  "\{\"factors\":{json.encode(factors)},\"arrows\":{json.encode(sketch(arrows).arrows)}}"
}

// A path's factors as letters, such as "ABA".
pub fn letters(path: [Arrow], between: Str = "") -> Text {
  ([path[0].from] + path.map(arrow => arrow.to)).map(id => name_of(id)).join(between)
}

// The same as the page writes it, such as "A → B → A".
pub fn stops(path: [Arrow]) -> Text { letters(path, between: " → ") }

// A slow model of the search. It tries every order of every choice of the five factors, and keeps
// those that arrows join up. With `is_closed`, an arrow has to lead back to the first one too.
pub fn brute_force(diagram: Diagram, is_closed: Bool) -> List<List<Arrow>> {
  orders([]).filter(order => order.size >= 2).filter_map(order => {
    stops = if is_closed { order + [order[0]] } else { order }
    var path = List<Arrow>()
    for at in 1..stops.size { path.push(try diagram.arrow(stops[at - 1], stops[at])) }
    some(path)
  })
}

fn orders(start: List<FactorId>) -> List<List<FactorId>> {
  var all: List<List<FactorId>> = [start]
  for id in 0..5 {
    if not start.has(id) { all.append(orders(start + [id])) }
  }

  all
}

// Straight arrows from A to D and from B to C, which cross in the middle of a box of this size.
pub fn crossing(width: Int, height: Int, is_delayed: Bool = false) -> Diagram {
  var diagram = with_factors(4)
  for id in 0..4 { diagram.move_factor(id, id % 2 * width, id / 2 * height) }
  diagram.add_arrow(Arrow { from: 0, to: 3, sign: :opposite, is_delayed, bend: 0 })
  diagram.add_arrow(Arrow { from: 1, to: 2, sign: :same, is_delayed, bend: 0 })
  diagram
}
