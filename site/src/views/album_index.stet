// The whole album, which fills with stamps as the player finishes its envelopes.
import icons { Icon }
import widgets/dialog
import ../collection
import ../game
import ../links
import ../rules/album
import ../rules/source { Number, Source }
import ./picture { Picture }
import ./stars { Stars }

pub view AlbumIndex(on.close) {
  fn choose(source: Source) {
    links.go_to(source)
    on.close()
  }

  <dialog.Dialog class="album light" aria-label="Your album" on.close={on.close()}>
    <header>
      <h2>"Your album"</h2>
      <p id="stars">"{collection.stars} of {3 * album.letters.size} stars"</p>
      <button class="ghost icon" aria-label="Close" on.click={on.close()}>
        <Icon name={icons.x}/>
      </button>
    </header>
    <div class="row">
      <button on.click={choose(links.todays_post())}>
        <Icon name={icons.mail}/>"Today's post"<TodaysStars/>
      </button>
      <button on.click={choose(links.lucky_dip())}><Icon name={icons.dices}/>"Lucky dip"</button>
    </div>
    <ol class="pages">
      for number in 1..=album.letters.size {
        <li><Thumbnail number={number} on.choose={choose(:album(number))}/></li>
      }
    </ol>
  </dialog.Dialog>
}

view TodaysStars() {
  var today = links.todays_post()
  live grade = collection.grade_of(@today)

  // The album may be left open past midnight.
  task follow_date {
    loop {
      await sleep(1s)
      if links.todays_post() != @today { @today = links.todays_post() }
    }
  }

  if @grade is some(earned) { <Stars grade={earned}/> }
}

view Thumbnail(number: Number, on.choose) {
  letter = album.letters[number - 1]
  grade = collection.grade_of(:album(number))

  <button
    class="plain"
    aria-current={if game.source == :album(number) { "page" }}
    on.click={on.choose()}
  >
    <Picture
      key={grade is none}
      puzzle={letter.puzzle}
      width={350}
      has_stamps={grade is not none}
      aria-hidden="true"
    />
    <span>"{number}. {letter.title}"</span>
    if grade is some(earned) {
      <Stars grade={earned}/>
    } else {
      <small>"Par {letter.puzzle.par()}"</small>
    }
  </button>
}
