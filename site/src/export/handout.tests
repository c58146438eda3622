import ../rules/catalog
import ../rules/helpers { sketch }
import ../rules/loops { find_loops }

test "each loop's heading, story and conclusion tell the same thing" {
  var diagram = sketch("A+B B-A~ B-C C-B")
  diagram.name_loop([1, 2], "Us & them")
  text = write(diagram, catalog.entries(diagram, find_loops(diagram).paths), 8).text()
  sections = text.words().list().join(" ").split_text("<section ").list()[1..].join("\n")
  expect sections.lines() == [
    `class="balancing"> <h3>B1 Balancing loop</h3> `
      + "<ol><li>A rise in A raises B.</li><li>A rise in B lowers A, after a delay.</li></ol> "
      + "<p><b>So a rise in A comes back as a fall. The loop pushes back.</b> "
      + "It has 1 opposite arrow. That&#39;s odd, so it&#39;s balancing.</p> </section>",
    `class="reinforcing"> <h3>R1 Us &amp; them</h3> `
      + "<ol><li>A rise in B lowers C.</li><li>A fall in C raises B.</li></ol> "
      + "<p><b>So a rise in B comes back as a further rise. The loop feeds on itself.</b> "
      + "It has 2 opposite arrows. That&#39;s even, so it&#39;s reinforcing.</p> </section> </html>",
  ]
}
