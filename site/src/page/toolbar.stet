// The buttons along the bottom of the window.
import icons { Icon }
import widgets/tooltips
import ./clock
import ./help
import ./simulation
import ./tools { Tool }

pub view Toolbar() {
  <div class="panel toolbar">
    <div class="segmented" role="group" aria-label="Tool">
      <ToolButton tool={:ripen} tip="Click or drag to fill trees with figs">
        <Icon name={icons.cherry}/>"Ripen"
      </ToolButton>
      <ToolButton tool={:strip} tip="Click or drag to knock the figs down">
        <Icon name={icons.wind}/>"Strip"
      </ToolButton>
      <ToolButton tool={:explore} tip="Drag to move through the forest">
        <Icon name={icons.hand}/>"Explore"
      </ToolButton>
      <ToolButton tool={:sow} tip="Click a crown to sow one of your seeds">
        <Icon name={icons.sprout}/>"Sow {simulation.forest.stranglers.seeds}"
      </ToolButton>
    </div>
    <Toggle label="Pause" is_on={clock.is_paused} on.toggle={clock.toggle_pause()}>
      <Icon name={icons.pause}/>
    </Toggle>
    <Toggle label="Fast forward" is_on={clock.speed > 1} on.toggle={clock.toggle_speed()}>
      <Icon name={icons.fast_forward}/>
    </Toggle>
    <button class="ghost icon" aria-label="Help" data-tip="Help" on.click={help.open()}>
      <Icon name={icons.info}/>
    </button>
  </div>
  <tooltips.Tooltips/>
}

view ToolButton(tool: Tool, tip: Str, children: view()) {
  <button aria-pressed={tools.chosen == tool} data-tip={tip} on.click={tools.choose(tool)}>
    children()
  </button>
}

view Toggle(label: Str, is_on: Bool, on.toggle, children: view()) {
  <button
    class="ghost icon"
    aria-label={label}
    data-tip={label}
    aria-pressed={is_on}
    on.click={on.toggle()}
  >
    children()
  </button>
}
