// The dialog in which a player makes a sky.
import icons { Icon }
import widgets/shortcuts { Listener }
import ./draft
import ./easel { Easel }
import ./keys
import ./made/design { Design, name_for }
import ./made/grid { Height, Width }
import ./made/verdict { verdict_on }
import ./modal { Modal }
import ./play
import ./share { CopyLink }
import ./words { describe_verdict }

pub view Maker(on.close) {
  var listener = Listener()
  live verdict = verdict_on(draft.grid)
  live has_par = @verdict is :par(_)

  <Modal title="Make a sky" on.close={on.close()}>
    <div
      class="maker"
      tabindex="-1"
      on.keydown={
        if @listener.press(keys.as_meant(event), keys.undo_keys) is not none { draft.undo() }
      }
    >
      <div class="row">
        <p id="verdict" role="status" class.playable={@has_par}>{describe_verdict(@verdict)}</p>
        <button disabled={not draft.can_undo} on.click={draft.undo()}>
          <Icon name={icons.undo_2}/>"Undo"
        </button>
      </div>
      <Easel/>
      <div class="row sizes">
        <Stepper noun="column" count={draft.grid.width()} across={1} down={0}/>
        <Stepper noun="layer" count={draft.grid.height()} across={0} down={1}/>
        <button on.click={draft.copy_from(Design.of(play.level))}>"Copy the open sky"</button>
      </div>
      <div class="row finish">
        <input
          aria-label="Name"
          placeholder={name_for("")}
          dir="auto"
          autocomplete="off"
          value={draft.typed_name}
          on.input={draft.rename(value)}
        />
        <CopyLink design={draft.design} disabled={not @has_par}/>
        <button
          class="primary"
          disabled={not @has_par}
          on.click={if play.open_made(draft.design, :choice) { on.close() }}
        >
          "Play"
        </button>
      </div>
    </div>
  </Modal>
}

// `across` and `down` are how many columns and layers a step adds.
view Stepper(noun: Str, count: Int, across: Int, down: Int) {
  <div class="stepper">
    <Resize label="Take a {noun} away" across={-across} down={-down}>
      <Icon name={icons.minus}/>
    </Resize>
    <span>{count.with_noun(noun, "{noun}s")}</span>
    <Resize label="Add a {noun}" across={across} down={down}><Icon name={icons.plus}/></Resize>
  </div>
}

view Resize(label: Str, across: Int, down: Int, children: view()) {
  live resized = match (
    Width.of(draft.grid.width() + across),
    Height.of(draft.grid.height() + down),
  ) {
    (some(width), some(height)) => some(draft.grid.resized(width, height))
    else => none
  }

  <button
    class="icon"
    aria-label={label}
    disabled={@resized is none}
    on.click={if @resized is some(grid) { draft.change_to(grid) }}
  >
    children()
  </button>
}
