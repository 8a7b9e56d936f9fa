// The card that follows one family: a close-up of its nest, and what each parent has to go on.
import icons { Icon }
import ../rules/family { Family, memory_seconds }
import ../rules/provider { begging_of }
import ./session
import ./stage { CloseUp }
import ./words

pub view Card(nest: Size) {
  live family = session.forest.ledger.families[nest]

  <aside class="panel family" aria-label="The family that you're following">
    <CloseUp/>
    <button
      class="ghost icon small close"
      aria-label="Close the card"
      on.click={session.stop_watching()}
    >
      <Icon name={icons.x}/>
    </button>
    <header>
      <h2>{words.headline(@family)}</h2>
      <p>{words.mothers_mind(@family)}</p>
    </header>
    <Signs family={@family}/>
    <dl class="father">
      <dt>"Father"</dt>
      <dd>{words.fathers_errand(session.forest, nest)}</dd>
      <dt>"He heard"</dt>
      <dd>{words.fathers_memory(session.forest, nest)}</dd>
      <dt>"Now there's"</dt>
      <dd>{words.sound_of(begging_of(@family))}</dd>
    </dl>
    <footer>
      <button class="small" on.click={session.touch_trees_near(nest, :ripen)}>
        "Ripen nearby"
      </button>
      <button class="small" on.click={session.touch_trees_near(nest, :strip)}>
        "Strip nearby"
      </button>
      <button class="small" on.click={session.watch_another()}>"Next"</button>
    </footer>
  </aside>
}

// All that the mother judges by.
view Signs(family: Family) {
  live evidence = family.evidence()

  <ul class="signs">
    if family.stage != :courting {
      <Sign
        label="Flight feathers"
        reading="{family.mother.feathers}%"
        percent={family.mother.feathers}
      />
      <Sign
        label="Figs in the last {memory_seconds} s"
        reading="{@evidence.figs_delivered} of {@evidence.figs_needed} needed"
        percent={min(@evidence.figs_delivered * 100 / max(@evidence.figs_needed, 1), 100)}
        is_bad={@evidence.figs_delivered < @evidence.figs_needed}
      />
    }
    for k, chick in family.chicks key k {
      if chick.is_nestling() {
        <Sign
          label={words.state_of(chick)}
          reading="hunger {chick.hunger}"
          percent={chick.hunger}
          is_bad={chick.hunger >= family.mother.patience}
          limit={family.mother.patience}
        />
      } else {
        <Sign label={words.state_of(chick)} reading="" percent={0}/>
      }
    }
  </ul>
}

// A `limit` is marked by a tick on the bar.
view Sign(label: Str, reading: Str, percent: Int, is_bad: Bool = false, limit: Int? = none) {
  <li class.bad={is_bad}>
    <span>"{label} "</span>
    <span class="reading">{reading}</span>
    <div class="bar" aria-hidden="true">
      <div class="level" style.width="{percent}%"></div>
      if limit is some(tick) { <div class="tick" style.left="{tick}%"></div> }
    </div>
  </li>
}
