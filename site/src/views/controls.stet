// The bar under the basin.
import icons { Icon }
import ../advice
import ../game
import ../rules/grid { Edge }
import ../words

pub view Controls() {
  <section class="controls" aria-label="Controls">
    <Status/>
    <div class="buttons">
      <DipChooser/>
      <div class="group">
        <button class="ghost" disabled={not game.timeline.can_undo()} on.click={game.undo()}>
          <Icon name={icons.undo_2}/>"Undo"
        </button>
        <button class="ghost" disabled={not game.timeline.can_redo()} on.click={game.redo()}>
          <Icon name={icons.redo_2}/>"Redo"
        </button>
        <button class="ghost" disabled={not game.timeline.can_undo()} on.click={game.start_over()}>
          <Icon name={icons.rotate_ccw}/>"Reset"
        </button>
        <HintButton/>
      </div>
    </div>
  </section>
}

// The rest of a double click, or an Enter that's held, mustn't take the hint's next step.
view HintButton() {
  <button
    id="hint"
    class="ghost"
    disabled={game.attempt.outcome() == :matched}
    on.click={if event.click_count <= 1 { game.press_hint() }}
    on.keydown={if event.repeat and event.key == "Enter" { event.prevent_default() }}
  >
    if advice.answer is some(hint) {
      if hint.finish is none { "Go back" } else { "Show me" }
    } else {
      <Icon name={icons.lightbulb}/>"Hint"
    }
  </button>
}

view Status() {
  live is_risky = game.aim is some(dip) and game.attempt.envelope().dipped(dip).has_run()

  <p id="status" role="status" class.risky={@is_risky}>
    <span>{words.status()}</span>
  </p>
}

view DipChooser() {
  <div class="group">
    <div class="segmented" role="group" aria-label="Edge to dip">
      for edge in Edge.all {
        <button
          aria-pressed={game.aim?.edge == edge}
          disabled={game.attempt.outcome() != :open}
          on.click={game.aim_deeper(edge)}
        >
          {edge.label}
        </button>
      }
    </div>
    <button id="dip" class="primary" disabled={game.aim is none} on.click={game.dip()}>
      if game.aim is some(dip) { "Dip {dip.depth} deep" } else { "Dip" }
    </button>
  </div>
}
