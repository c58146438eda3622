// Compares a merge with a plain reading of its rules, which goes by arrows and not by lists of ids.
import json
import random
import ../arrow { Arrow, FactorId, Sign, tails }
import ../diagram { Diagram, Merge }
import ../helpers { brute_force, planned, with_factors }

// Most arrows are alike and most loops have no name, or nearly every merge would be refused.
fn random_diagram(seed: Int) -> Diagram {
  var rng = random.new(seed), diagram = with_factors(5)
  for _ in 0..rng.below(16) {
    sign: Sign = if rng.below(10) == 0 { :opposite } else { :same }
    arrow = Arrow { from: rng.below(5), to: rng.below(5), sign, is_delayed: rng.below(10) == 0 }
    diagram.add_arrow(arrow) catch _ { continue }
  }

  for path in loops_of(diagram) {
    diagram.name_loop(tails(path), ["", "", "One", "Other"][rng.below(4)])
  }

  plans = ["", "A< B+", "C+ D= B+", "E> D- A=", "B<"]
  planned(diagram, plans[rng.below(plans.size)])
}

fn loops_of(diagram: Diagram) -> List<List<Arrow>> {
  brute_force(diagram, is_closed: true).filter(path => tails(path).min() == path[0].from)
}

fn renamed(id: FactorId, merge: Merge) -> FactorId {
  if id == merge.gone { merge.kept } else { id }
}

// The arrows as someone would redraw them by hand.
fn redrawn(arrows: [Arrow], merge: Merge) -> List<Arrow> {
  arrows
    .map(it => Arrow { ..it, from: renamed(it.from, merge), to: renamed(it.to, merge) })
    .filter(it => it.from != it.to)
}

fn ends(arrows: [Arrow]) -> List<(FactorId, FactorId)> {
  arrows.map(it => (it.from, it.to)).sorted()
}

// Each named loop's arrows once they're redrawn, if they still go round just once.
fn surviving_names(diagram: Diagram, merge: Merge) -> List<(List<(FactorId, FactorId)>, Text)> {
  loops_of(diagram).filter_map(path => {
    after = redrawn(path, merge)
    if after.is_empty() or Set.of(tails(after)).size < after.size { return none }
    some((ends(after), try diagram.loop_name(tails(path))))
  })
}

// What the plan says of each factor, once they're renamed.
fn parts(diagram: Diagram, merge: Merge) -> List<(FactorId, Text)> {
  var all: List<(FactorId, Text)> =
    diagram.plan.moves.map(move => (renamed(move.factor, merge), "{move.setting.name}"))
  if diagram.plan.goal is some(goal) {
    all.push((renamed(goal.factor, merge), "{goal.direction.name}"))
  }

  all
}

fn disagree<K: Equal, V: Equal>(sayings: [(K, V)]) -> Bool {
  sayings.any(one => sayings.any(other => one.0 == other.0 and one.1 != other.1))
}

// Each loop's name, and whether the loop has an even number of opposite arrows.
fn named_kinds(diagram: Diagram) -> List<(Text, Bool)> {
  loops_of(diagram).filter_map(
    path => some(
      (try diagram.loop_name(tails(path)), path.count(it => it.sign == :opposite) % 2 == 0)
    )
  )
}

// Returns whether the merge went ahead.
fn check_merge(before: Diagram, merge: Merge) -> Bool {
  (arrows, names) = (redrawn(before.arrows, merge), surviving_names(before, merge))
  is_disputed = disagree(arrows.map(it => ((it.from, it.to), it)))
    or before.arrow(merge.gone, merge.kept)?.sign == :opposite
    or before.arrow(merge.kept, merge.gone)?.sign == :opposite
    or disagree(names)
    or disagree(parts(before, merge))
  var after = copy before
  after.merge_factors(merge) catch _ {
    expect is_disputed and after == before
    return false
  }

  expect not is_disputed
  expect arrows.all(it => after.arrows.has(it)) and after.arrows.all(it => arrows.has(it))
  expect parts(after, merge) == Set.of(parts(before, merge)).keys()
  for path in loops_of(after) {
    expect after.loop_name(tails(path)) == names.first_where(it => it.0 == ends(path))?.1
  }

  named = loops_of(before).count(path => before.loop_name(tails(path)) is not none)
  expect before.names_lost_by(merge).size == named - names.size
  expect json.decode<Diagram>(json.encode(after)) == after
  true
}

test "every merge of a generated diagram does what redrawing it by hand would" {
  set_time_limit(5m)
  var merged = 0, refused = 0
  for seed in 0..300 {
    diagram = random_diagram(seed)
    for gone in 0..5 {
      for kept in 0..5 {
        if gone == kept { continue }
        if check_merge(diagram, Merge { gone, kept }) { merged += 1 } else { refused += 1 }
      }
    }
  }

  // The generator has to try both outcomes often.
  expect merged > 1000 and refused > 1000
}

test "no name ends up on a loop of the other kind, even if the arrows between the two are deleted" {
  set_time_limit(5m)
  var compared = 0
  is_deleted = each(false, true)
  for seed in 0..300 {
    var diagram = random_diagram(seed)
    for at, path in loops_of(diagram) { diagram.name_loop(tails(path), "Loop {at}") }
    kinds = named_kinds(diagram)
    for link in diagram.arrows {
      for merge in [
        Merge { gone: link.from, kept: link.to },
        Merge { gone: link.to, kept: link.from },
      ] {
        var after = copy diagram
        if is_deleted { after.remove_arrow(link.from, link.to) }
        after.merge_factors(merge) catch _ { continue }
        for kind in named_kinds(after) {
          expect kinds.has(kind)
          compared += 1
        }
      }
    }
  }

  expect compared > 200
}
