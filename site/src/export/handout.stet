// A page for the team to take away: the picture, any plan, and each loop in words.
import markup
import ../rules/catalog { Entry }
import ../rules/diagram { Diagram }
import ../rules/omissions { omission }
import ../rules/paths { Found }
import ../rules/sentences { loop_conclusion, loop_reason, story }
import ./handout_line { write_line }
import ./handout_plan { write_plan }
import ./picture

const style: Html = embed "handout_style.html"

// Lists the loops that were found, as far as those of `longest` arrows.
pub fn write(diagram: Diagram, found: Found, longest: Int) -> Html {
  loops = catalog.entries(diagram, found.up_to(longest))
  reached = min(longest, found.stopped_after else longest)
  title = if diagram.title.is_empty() { "Causal loops" } else { diagram.title }
  count = loops.size.with_noun("feedback loop", "feedback loops")
  notice: Html = if omission(found, longest).notice("loop") is some(text) {
    "<p>{text}</p>"
  } else {
    ""
  }

  """
    <!doctype html>
    <html lang="en">
    <meta charset="utf-8">
    <meta name="viewport" content="width=device-width, initial-scale=1">
    <title>{title}</title>
    {style}
    <h1>{title}</h1>
    {picture.draw(diagram, loops)}
    <p>An arrow with + pushes the same way, and one with − the opposite way. Two strokes mark a delay.</p>
    {write_plan(diagram, loops, notice, longest)}
    <h2>{count} of up to {reached.with_noun("arrow", "arrows")}</h2>
    {notice}
    {loops.map(entry => write_loop(diagram, entry))}
    </html>
    """
}

fn write_loop(diagram: Diagram, entry: Entry) -> Html {
  var steps = List<Html>()
  for step in story(diagram, entry.path, :up) { steps.push("<li>{step.sentence}</li>") }
  """
    <section class="{entry.kind.name}">
      <h3>{entry.tag} {entry.title()}</h3>
      <p>{write_line(diagram, entry.path)}</p>
      <ol>{steps}</ol>
      <p><b>{loop_conclusion(diagram, entry.path, :up)}</b> {loop_reason(entry.path)}</p>
    </section>
    """
}
