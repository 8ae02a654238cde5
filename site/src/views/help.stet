import icons { Icon }
import widgets/dialog
import widgets/shortcuts
import ../keys

pub view Help(on.close) {
  <dialog.Dialog class="help light" aria-label="How to play" on.close={on.close()}>
    <header>
      <h2>"How to play"</h2>
      <button class="ghost icon" aria-label="Close" on.click={on.close()}>
        <Icon name={icons.x}/>
      </button>
    </header>
    <p>
      "Float every stamp onto its dashed mount, so that the envelope matches the album's picture."
    </p>
    <ul>
      <li>
        <b>"Dip. "</b>
        "Pull a drop in from any edge and let go. Or press an edge's button once for each square, and then Dip."
      </li>
      <li>
        <b>"Soak. "</b>
        "Each stamp that gets wet, even partly, counts down by one. At zero it comes loose."
      </li>
      <li>
        <b>"Float. "</b>
        "Loose stamps rise until they're clear of the water. They push each other, and catch under stuck stamps or at the far edge."
      </li>
      <li><b>"Cling. "</b>"They stick again where they stop, with their full number."</li>
      <li>
        <b>"Mind the ink. "</b>
        "The address can take one wetting for each drop under it. One more and it runs."
      </li>
    </ul>
    <p>"Par is the fewest dips that will do, and earns three stars. Up to two over earns two."</p>
    <ul>
      <li>
        <b>"Hint. "</b>
        "It tells you where you stand, for free. Press it again for the way: Show me aims your next dip, or if there's no finish in sight, Go back undoes dips until you're on par."
      </li>
      <li>
        <b>"The cost. "</b>
        "Except on the album's first six, Show me marks the envelope as helped, and a helped win earns two stars at most. After that win, Try it unaided starts you afresh."
      </li>
      <li>
        <b>"Retrace. "</b>
        "When you come back, Redo retraces your shortest win, which counts as help if that win was helped."
      </li>
    </ul>
    <h3>"Keys"</h3>
    <p>"Aim with the arrows, and then dip with Enter or Space."</p>
    <shortcuts.Sheet commands={keys.commands}/>
  </dialog.Dialog>
}
