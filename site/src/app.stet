// A puzzle in which an envelope is dipped in water, to float its stamps into a pictured layout.
import icons { Icon }
import ./views/album_index { AlbumIndex }
import ./views/album_leaf { AlbumLeaf }
import ./views/controls { Controls }
import ./views/stage { Stage }

type Overlay = | album

var overlay: Overlay? = none

view Page() {
  <div class="study dark">
    <header>
      <h1>"Soaking Off the Stamps"</h1>
      <button class="ghost" on.click={@overlay = :album}>
        <Icon name={icons.book_open}/>"Album"
      </button>
    </header>
    <AlbumLeaf/>
    <main>
      <Stage/>
      <Controls/>
    </main>
    if @overlay is some(:album) { <AlbumIndex on.close={@overlay = none}/> }
  </div>
}
