// Which route is being read out. Routes and Plan each have one of these.
import ../rules/arrow { Arrow, FactorId, tails }
import ./choice { choice }

// `question` is what the tab's routes answer. Once that changes, the open route closes.
pub helper route_choice<Question: Copy + Equal>(question: Question) {
  live chosen = choice<Opened<Question>>(opened => opened.question == question)

  // The route is looked up afresh, so it follows edits, and is open only while it's listed.
  pub fn among(listed: [List<Arrow>]) -> List<Arrow>? {
    opened = try @chosen.value
    listed.first_where(route => tails(route) == opened.factors)
  }

  pub fn toggle(route: [Arrow]) {
    if @chosen.value?.factors == tails(route) { return close() }
    @chosen.set(Opened { factors: tails(route), question })
  }

  pub fn close() { @chosen.set(none) }
}

data Opened<Question> { factors: List<FactorId>, question: Question }
