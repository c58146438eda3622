import ../examples
import ../rules/helpers { planned, sketch, tangle }
import ../rules/loops { find_loops }
import ./handout

// The texts in the handout's part about the plan.
fn lines(diagram: Diagram, longest: Int = 8) -> List<Text> {
  text = handout.write(diagram, find_loops(diagram), longest).text()
  part = (text.cut_text("<article").1 else return []).cut_text("</article>").0
    .replace("<bdi>", "")
    .replace("</bdi>", "")
  part.split('<').list().map(tag => Text((tag.cut('>').1 else "").trim())).filter(it => it != "")
}

// In the first example, A is Overtime and B is Backlog.
test "the handout gives the whole of a plan" {
  expect lines(planned(examples.all()[0], "B< A+")) == [
    "The plan",
    "We want Backlog lower.",
    "Moves",
    "Raise Overtime",
    "A move sets its factor, so arrows into that factor stop counting.",
    "Verdict: Ambiguous",
    "The plan helps along 1 route, and hurts along 3 routes. The diagram can&#39;t say which wins.",
    "At first: Helps. Later: Hurts. Better before worse.",
    "Routes to the goal",
    "Overtime → Work done → Backlog (Helps · 2 arrows)",
    "Overtime → Fatigue → Mistakes → Backlog (Hurts · 3 arrows · 1 delay)",
    "Overtime → Fatigue → Focus → Work done → Backlog (Hurts · 4 arrows · 1 delay)",
    "Overtime → Fatigue → Resignations → Team size → Work done → Backlog (Hurts · 5 arrows · 2 delays)",
    "Side effects",
    "Pulled both ways: Work done, Team size, Hiring",
    "Raised: Fatigue, Mistakes, Resignations",
    "Lowered: Focus",
    "Broken loops",
    "B1 Catching up",
    "R1 Rework",
    "R2 Burnout",
    "R3 Exodus",
  ]
}

test "the handout has the plan's warnings and notices" {
  shown = lines(planned(examples.all()[0], "B< A+"), longest: 2)
  expect shown.has("Verdict: Helps")
    and shown.filter(line => line.contains("longer")) == [
      "With longer routes, this verdict would be ambiguous.",
      "This length leaves out 3 longer routes.",
      "With longer routes, the side effect would be ambiguous for Work done, Team size, Hiring.",
      "This length leaves out 11 longer routes to these factors.",
      "This length leaves out 5 longer loops.",
    ]
  expect lines(planned(sketch("A+D A+B~ B-D A+C C+E~ E+D"), "D> A+"), longest: 2)
    .has("With longer routes, it would be ambiguous later.")
}

test "a plan with no goal has no verdict, and still says where its search stopped" {
  shown = lines(planned(tangle(12), "A-"))
  expect shown.has("There&#39;s no goal.") and not shown.any(line => line.starts_with("Verdict"))
  expect shown.any(line => line.contains("all the routes of up to 4 arrows"))
}

test "a diagram with no plan has no part about one, and a name can't become markup" {
  var diagram = sketch("A+B B+A")
  expect not handout.write(diagram, find_loops(diagram), 8).text().lower_ascii().contains("plan")
  diagram.rename_factor(0, "<b>R&D")
  expect lines(planned(diagram, "A=")).has("Hold &lt;b&gt;R&amp;D")
  expect lines(planned(diagram, "B> A+")).has("&lt;b&gt;R&amp;D → B (Helps · 1 arrow)")
}
