// The buttons along the bottom of the window.
import icons { Icon }
import widgets/tooltips
import ./help
import ./session { Tool }

pub view Toolbar() {
  <div class="panel toolbar">
    <div class="segmented" role="group" aria-label="Tool">
      <ToolButton tool={:ripen} tip="Click or drag to fill trees with figs">
        <Icon name={icons.cherry}/>"Ripen"
      </ToolButton>
      <ToolButton tool={:strip} tip="Click or drag to knock the figs down">
        <Icon name={icons.wind}/>"Strip"
      </ToolButton>
      <ToolButton tool={:explore} tip="Drag to move through the forest">
        <Icon name={icons.hand}/>"Explore"
      </ToolButton>
      <ToolButton tool={:sow} tip="Click a crown to sow one of your seeds">
        <Icon name={icons.sprout}/>"Sow {session.forest.stranglers.seeds}"
      </ToolButton>
    </div>
    <Toggle label="Pause" is_on={session.is_paused} on.toggle={session.toggle_pause()}>
      <Icon name={icons.pause}/>
    </Toggle>
    <Toggle label="Fast forward" is_on={session.speed > 1} on.toggle={session.toggle_speed()}>
      <Icon name={icons.fast_forward}/>
    </Toggle>
    <button class="ghost icon" aria-label="Help" data-tip="Help" on.click={help.open()}>
      <Icon name={icons.info}/>
    </button>
  </div>
  <tooltips.Tooltips/>
}

view ToolButton(tool: Tool, tip: Str, children: view()) {
  <button aria-pressed={session.tool == tool} data-tip={tip} on.click={session.choose(tool)}>
    children()
  </button>
}

view Toggle(label: Str, is_on: Bool, on.toggle, children: view()) {
  <button
    class="ghost icon"
    aria-label={label}
    data-tip={label}
    aria-pressed={is_on}
    on.click={on.toggle()}
  >
    children()
  </button>
}
