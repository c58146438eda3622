import ../rules/helpers { sketch }

test "the picture has each sign and delay, and a name can't become markup" {
  var diagram = sketch("A+B B-C~ C-A")
  diagram.rename_factor(0, "<b>R&D")
  text = draw(diagram, []).text()
  expect text.contains(">&lt;b&gt;R&amp;D</text>")
  expect text.split_text(">−<").list().size == 3 and text.split_text(">+<").list().size == 2
  expect Scene(diagram).curves.map(curve => text.contains(curve.delay_mark()))
    == [false, true, false]
}
