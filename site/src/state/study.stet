// What the team is asking about the diagram, and the answers.
import ../rules/catalog
import ../rules/loops { find_loops }
import ./document

const usual_longest = 8

pub table Topic | label: Str {
  build         | "Build"
  loops         | "Loops"
  routes        | "Routes"
  plan          | "Plan"
}

pub var topic = Topic.loops

// The most arrows that a listed loop or route may have.
pub var longest = usual_longest

// No loop has more arrows than there are factors, so the choice needn't go beyond that.
pub live max_longest = max(max(document.current.factors.size, usual_longest), @longest)

// Loops of every length are found, so that the page can say how many the chosen length leaves out.
pub live all_loops = find_loops(document.current)
pub live listed = catalog.entries(document.current, @all_loops.up_to(@longest))

pub fn set_longest(arrows: Int) { @longest = arrows }
pub fn show(next: Topic) { @topic = next }
