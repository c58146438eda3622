import ../rules/helpers { Link, brute_force, linked, sketch }
import ../rules/loops { find_loops }

test "each loop's heading, story and conclusion tell the same thing" {
  var diagram = sketch("A+B B-A~ B-C C-B")
  diagram.name_loop([1, 2], "Us & them")
  text = write(diagram, find_loops(diagram), 8).text()
  sections = text.words().list().join(" ").split_text("<section ").list()[1..].join("\n")
  expect sections.lines() == [
    `class="balancing"> <h3>B1 Balancing loop</h3> `
      + "<p><bdi>A</bdi> → <bdi>B</bdi> → <bdi>A</bdi></p> "
      + "<ol><li>A rise in A raises B.</li><li>A rise in B lowers A, after a delay.</li></ol> "
      + "<p><b>So a rise in A comes back as a fall. The loop pushes back.</b> "
      + "It has 1 opposite arrow. That&#39;s odd, so it&#39;s balancing.</p> </section>",
    `class="reinforcing"> <h3>R1 Us &amp; them</h3> `
      + "<p><bdi>B</bdi> → <bdi>C</bdi> → <bdi>B</bdi></p> "
      + "<ol><li>A rise in B lowers C.</li><li>A fall in C raises B.</li></ol> "
      + "<p><b>So a rise in B comes back as a further rise. The loop feeds on itself.</b> "
      + "It has 2 opposite arrows. That&#39;s even, so it&#39;s reinforcing.</p> </section> </html>",
  ]
}

type Length = Int where 2 <= it <= 5
type SmallLimit = u32 where it <= 64

test "a handout accounts for every loop, however far the search got" (
  links: List<Link>,
  longest: Length,
  limit: SmallLimit,
) {
  diagram = linked(links)
  total = brute_force(diagram, is_closed: true)
    .count(path => path.all(arrow => arrow.from >= path[0].from))
  found = find_loops(diagram, limit)
  text = write(diagram, found, longest).text()
  missing = total - (text.split_text("<section ").list().size - 1)
  if found.stopped_after is not none {
    expect text.contains("too tangled") or text.contains("leaves out at least")
  } else if missing > 0 {
    expect text.contains("leaves out {missing} longer loop")
  } else {
    expect missing == 0 and not text.contains("longer")
  }
}
