// The leaf of the album that lies open beside the basin.
import ../collection
import ../game
import ../marks
import ../playback
import ../words
import ./picture { Picture }
import ./stars { Stars }

pub view AlbumLeaf() {
  <aside class="leaf light" aria-label="Album page">
    <hgroup>
      <p>{game.source.heading()}</p>
      <h2>{game.letter.title}</h2>
      <BestStars key={game.source.heading()}/>
    </hgroup>
    <figure>
      <Picture
        key={game.source.heading()}
        puzzle={game.letter.puzzle}
        width={700}
        role="img"
        aria-label={words.describe_picture(game.letter.puzzle.picture())}
      />
      if marks.aid != :unaided { <p class="helped">"Helped"</p> }
      <figcaption>"Make the envelope look like this."</figcaption>
    </figure>
    <Tally/>
    <p class="note">{game.letter.note}</p>
  </aside>
}

view BestStars() {
  live best = collection.best_on(game.source).grade(game.letter.puzzle.par())
  var shown = @best

  // A win is saved at once, but its stars mustn't give it away while the dip is being shown.
  task follow_scores {
    run while playback.showing is none
    restart on @best

    @shown = @best
  }

  if @shown is some(grade) { <p class="best">"Best so far "<Stars grade={grade}/></p> }
}

view Tally() {
  envelope = game.attempt.envelope()

  <dl class="tally">
    <div><dt>"Dips"</dt><dd>{game.attempt.dip_count()}</dd></div>
    <div><dt>"Par"</dt><dd>{game.attempt.puzzle.par()}</dd></div>
    <div class.spent={envelope.wettings >= envelope.ink}>
      <dt>"Wettings left"</dt>
      <dd>
        if envelope.has_run() { "Too wet" } else { {envelope.ink - envelope.wettings} }
      </dd>
    </div>
  </dl>
}
