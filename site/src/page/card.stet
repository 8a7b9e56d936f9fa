// The card that follows one family: a close-up of its nest, and what each parent has to go on.
import icons { Icon }
import ../rules/provider { begging_of }
import ./following
import ./signs { Sign }
import ./simulation
import ./stage { CloseUp }
import ./tools
import ./words

pub view Card(nest: Size) {
  live family = simulation.forest.ledger.families[nest]

  <aside class="panel family" aria-label="The family that you're following">
    <CloseUp/>
    <button class="ghost icon small close" aria-label="Close the card" on.click={following.stop()}>
      <Icon name={icons.x}/>
    </button>
    <header>
      <h2>{words.headline(@family)}</h2>
      <p>{words.mothers_mind(@family)}</p>
    </header>
    // The styles show one of these two lists, by the size of the window.
    <ul class="signs">
      for k, sign in signs.in_full(@family) key k { <Bar sign={sign}/> }
    </ul>
    <ul class="brief">
      for k, sign in signs.in_brief(@family) key k { <Bar sign={sign}/> }
    </ul>
    <dl class="father">
      <dt>"Father"</dt>
      <dd>{words.fathers_errand(simulation.forest, nest)}</dd>
      <dt>"He heard"</dt>
      <dd>{words.fathers_memory(simulation.forest, nest)}</dd>
      <dt>"Now there's"</dt>
      <dd>{words.sound_of(begging_of(@family))}</dd>
    </dl>
    if words.record_of(simulation.forest.chronicle.records[nest]) is some(record) {
      <p class="record">{record}</p>
    }
    <footer>
      <button class="small" on.click={tools.feed_followed()}>"Feed"</button>
      <button class="small" on.click={tools.touch_trees_near(nest, :ripen)}>"Ripen nearby"</button>
      <button class="small" on.click={tools.touch_trees_near(nest, :strip)}>"Strip nearby"</button>
      <button class="small" on.click={following.move_on()}>"Next"</button>
    </footer>
  </aside>
}

view Bar(sign: Sign) {
  <li class.bad={sign.is_bad}>
    <span>"{sign.label} "</span>
    <span class="reading">{sign.reading}</span>
    <div class="bar" aria-hidden="true">
      <div class="level" style.width="{sign.percent}%"></div>
      if sign.limit is some(tick) { <div class="tick" style.left="{tick}%"></div> }
    </div>
  </li>
}
