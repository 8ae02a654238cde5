// A puzzle in which an envelope is dipped in water, to float its stamps into a pictured layout.
import icons { Icon }
import widgets/tooltips
import ./collection
import ./keys
import ./rules/scores { Scores }
import ./sound
import ./views/album_index { AlbumIndex }
import ./views/album_leaf { AlbumLeaf }
import ./views/controls { Controls }
import ./views/help { Help }
import ./views/stage { Stage }

// Nothing records a score except the function that requires a win.
claim never uses Scores.record except [collection.record]

type Overlay = album | help

var overlay: Overlay? = none
live sound_label = if sound.is_on { "Mute" } else { "Unmute" }

view Page() {
  <div class="study dark" on.keydown={keys.press(event)}>
    <header>
      <h1>"Soaking Off the Stamps"</h1>
      <button class="ghost" on.click={@overlay = :album}>
        <Icon name={icons.book_open}/>"Album"
      </button>
      <button
        class="ghost icon"
        aria-label="How to play"
        data-tip="How to play"
        on.click={@overlay = :help}
      >
        <Icon name={icons.circle_question_mark}/>
      </button>
      <button
        class="ghost icon"
        aria-label={@sound_label}
        data-tip={@sound_label}
        on.click={sound.toggle()}
      >
        <Icon name={if sound.is_on { icons.volume_2 } else { icons.volume_x }}/>
      </button>
    </header>
    <AlbumLeaf/>
    <main>
      <Stage/>
      <Controls/>
    </main>
    if @overlay is some(:album) { <AlbumIndex on.close={@overlay = none}/> }
    if @overlay is some(:help) { <Help on.close={@overlay = none}/> }
    <tooltips.Tooltips/>
  </div>
}
