// The slip that lands on the basin when an attempt is over.
import icons { Icon }
import ../game
import ../links
import ../marks
import ../rules/scores { Grade }

pub view Verdict() {
  match game.attempt.outcome() {
    :open => {}
    :matched => <Delivered/>
    :ruined => <Undeliverable/>
  }
}

// The slip's button takes the focus, and a Space that's still held from the dip mustn't press it.
view Slip(children: view()) {
  <section
    class="verdict light"
    class.still={game.changes == :untouched}
    aria-label="Result"
    on.keydown={if event.repeat and event.key == " " { event.prevent_default() }}
  >
    children()
  </section>
}

view Delivered() {
  (dips, par) = (game.attempt.dip_count(), game.attempt.puzzle.par())
  is_helped = marks.aid == :game_helped
  grade = Grade(dips, par, is_helped)

  <Slip>
    <p class="postmark"><span>{grade.star_row()}</span><strong>{grade.label}</strong></p>
    <div>
      <p class="summary">
        if dips <= par {
          "It can't be done in fewer dips."
        } else {
          "You took {dips} dips. It can be done in {par}."
        }
        if is_helped { <small>"This win was helped."</small> }
      </p>
      <div class="onward">
        if game.source.next() is some(next) {
          <button class="primary" autofocus on.click={links.go_to(next)}>
            "Next envelope"<Icon name={icons.arrow_right}/>
          </button>
        } else {
          <button class="primary" autofocus on.click={links.go_to(links.lucky_dip())}>
            "Lucky dip"<Icon name={icons.dices}/>
          </button>
        }
        if is_helped {
          <button on.click={game.try_unaided()}>"Try it unaided"</button>
        }
      </div>
    </div>
  </Slip>
}

view Undeliverable() {
  <Slip>
    <p class="postmark returned"><span>"Return to"</span><strong>"Sender"</strong></p>
    <div>
      <p class="summary">"That was one wetting too many."</p>
      <button class="primary" autofocus on.click={game.undo()}>"Take it back"</button>
    </div>
  </Slip>
}
