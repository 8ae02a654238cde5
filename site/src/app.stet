// A puzzle in which an envelope is dipped in water, to float its stamps into a pictured layout.
import ./views/album_leaf { AlbumLeaf }
import ./views/controls { Controls }
import ./views/stage { Stage }

view Page() {
  <div class="study dark">
    <header>
      <h1>"Soaking Off the Stamps"</h1>
    </header>
    <AlbumLeaf/>
    <main>
      <Stage/>
      <Controls/>
    </main>
  </div>
}
