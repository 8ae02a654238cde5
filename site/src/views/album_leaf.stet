// The leaf of the album that lies open beside the basin.
import ../game
import ../words
import ./picture { Picture }

pub view AlbumLeaf() {
  <aside class="leaf light" aria-label="Album page">
    <hgroup>
      <h2>{game.letter.title}</h2>
    </hgroup>
    <figure>
      <Picture
        key={game.letter.title}
        puzzle={game.letter.puzzle}
        width={700}
        role="img"
        aria-label={words.describe_picture(game.letter.puzzle.picture())}
      />
      <figcaption>"Make the envelope look like this."</figcaption>
    </figure>
    <p class="note">{game.letter.note}</p>
  </aside>
}
