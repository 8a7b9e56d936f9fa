// The title, and the counts that also say what the colors mean.
import ../life/census { Census }
import ../life/forest { history_length }
import ../life/stranglers { Stranglers }
import ./pointer
import ./simulation
import ./tools { Tool }
import ./words

pub view Banner() {
  live now = Census.of(simulation.forest.ledger.families)
  live tally = simulation.forest.chronicle.tally

  <div class="banner" on.contextmenu.prevent={} on.wheel.prevent={pointer.turn_wheel(event)}>
    <header class="panel title">
      <h1>"The Sealed Nursery"</h1>
      <p>{hint_for(tools.chosen, simulation.forest.stranglers)}</p>
    </header>
    <section class="panel census" aria-label="Census">
      <ul>
        <li class="sealed"><b>"{@now.sealed}"</b>" {words.sealed_in(@now.sealed)}"</li>
        <li class="helping"><b>"{@now.helping}"</b>" out helping"</li>
        <li class="starving"><b>"{@now.starving}"</b>" {words.starving(@now.starving)}"</li>
      </ul>
      <History/>
      <p>
        "Chicks: {@tally.fledged.with_commas()} fledged, {@tally.starved.with_commas()} starved, {@tally.taken.with_commas()} taken by martens"
      </p>
      if words.share_who_stayed(simulation.forest.chronicle.outcomes) is some(share) {
        <p class="stayed">{share}</p>
      }
    </section>
  </div>
}

fn hint_for(tool: Tool, stranglers: Stranglers) -> Text {
  match tool {
    :ripen => "Touch a fig tree to ripen it, or a hollow to look inside."
    :strip => "Sweep across the forest to strip its fig trees bare."
    :explore => "Drag to wander, and touch a hollow to look inside."
    :sow => "Touch a crown to sow a fig. {words.next_seed(stranglers)}"
  }
}

view History() {
  live history = simulation.forest.history
  live top = simulation.forest.nests.size

  <svg
    viewBox="0 0 {history_length - 1} {@top}"
    preserveAspectRatio="none"
    role="img"
    aria-label="The same counts over the last few minutes"
  >
    <polyline class="sealed" points={line(@history.map(census => @top - census.sealed))}/>
    <polyline class="helping" points={line(@history.map(census => @top - census.helping))}/>
    <polyline class="starving" points={line(@history.map(census => @top - census.starving))}/>
  </svg>
}

// The newest height is at the right edge.
fn line(heights: [Int]) -> Text {
  List.filled_by(heights.size, k => "{history_length - heights.size + k},{heights[k]}").join(" ")
}
