import widgets/dialog
import widgets/shortcuts
import ../state/commands

pub view Help() {
  <dialog.Dialog class="help" aria-label="How it works" on.close={commands.set_help(false)}>
    <h2 tabindex="-1" autofocus>"How it works"</h2>
    <section>
      <h3>"Draw"</h3>
      <p>
        "Double-click the board to add a factor. Point at a factor or tap it, and drag its blue "
        "handle to another to draw an arrow. Select an arrow to make it opposite or delayed, and "
        "drag it to bend it, which a double click undoes. The Build tab adds factors and arrows "
        "without a pointer. On the board, Enter selects, and the arrow keys move or bend what you "
        "last tabbed to or selected. With Shift, or if there's nothing to move, they move the view."
      </p>
    </section>
    <section>
      <h3>"Merge"</h3>
      <p>
        "If two factors mean the same, select the spare one and choose the other under “Merge into”. "
        "That one takes over its arrows, its loops' names and its part in the plan. If the two "
        "disagree, or an opposite arrow joins them, nothing changes, and the page says what to "
        "settle first."
      </p>
    </section>
    <section>
      <h3>"Loops"</h3>
      <p>
        "A loop with an even number of opposite arrows is "
        <b class="tone-reinforcing">"reinforcing"</b>
        ": a change comes back to add to itself. With an odd number it's "
        <b class="tone-balancing">"balancing"</b>": a change comes back to undo itself."
      </p>
    </section>
    <section>
      <h3>"Routes"</h3>
      <p>
        "If one route raises a factor and another lowers it, the effect is "
        <b class="tone-both">"ambiguous"</b>
        ". Arrows have no strengths, so only the team can judge which wins. Look at the delays: "
        "the quick route is felt first."
      </p>
    </section>
    <section>
      <h3>"Plan"</h3>
      <p>
        "Choose a goal, and raise, lower or hold other factors to see whether that helps, at first "
        "and later. A move sets its factor, so arrows into that factor stop counting, and the loops "
        "through it are broken."
      </p>
    </section>
    <shortcuts.Sheet commands={commands.listed}/>
    <footer><button class="primary" on.click={commands.set_help(false)}>"Close"</button></footer>
  </dialog.Dialog>
}
