# Reviews

## 2027-01-09, at ac91ed1

**No bug found.** I read the code, and tried the built page in Chromium:

- The ticket's six cases, and eight kinds of damage to a kept win.
- 2,336 random dips, undos, redos, resets, reloads, hints and changes of envelope, against a model written apart from the program. Places, numbers, wins and what waited under Redo all agreed, and so did the lengths of 68 hints, on envelopes of par 4 or less.
- Drags, held keys, double clicks, shortcuts under a dialog, a window 320 wide, 14 odd links, and a kept win of 3,001 dips. The slowest hint on 40 posts took 0.2 seconds.
- Two tabs, Back from another page, a killed browser, and storage that was full, blocked or damaged. When full storage refuses a score, the page says that it couldn't be saved.

### For the owner to decide

I saw each of these, and each could hurt a player. The worst is first. All but the last follow from what README.md says. On envelope 11, "the par win" is Top 3, Bottom 3, Left 3, Top 1, and "the long win" is Top 3, Bottom 4, Left 3, Top 1, Top 1.

1. **One Redo can cost a star, and the offer doesn't warn of it.** On envelope 11, press Hint, Show me and Esc, make the long win, and reload. The leaf doesn't say "Helped", and the status just says "Redo retraces your win in 5 dips." Redo once, Undo, reload, and make the par win by hand: it earns two stars, as helped. The ticket says "From there it's an ordinary game". Show me warns in the status before it costs the same star, but only How to play warns of this.
2. **A helped win replaces an unaided one of the same length.** On envelope 11, make the par win for three stars, and reload. Press Hint, Show me and Esc, make the par win again, and reload. Four Redos now end in two stars and "This win was helped.", beside a leaf that has three. The ticket does keep the latest among equals, but the player can't show the three-star win any more.
3. **Two tabs that win within 5 ms lose one's work, and nothing is said.** With wins on envelopes 1 and 2, only one score was kept, in 12 tries of 12. With the par win in one tab and the long win in the other, the long one was kept in 6 of 12. Both break a rule that must always hold. At 20 ms apart nothing was lost, so a player could hardly do this by hand.
4. **A browser that's killed can lose a win.** Killed one second after the par win, it came back with no stars and nothing to redo. Killed after eight, it had both.
5. **Damaged scores take the album's stars, and nothing is said.** Win envelopes 2 and 11, cut the last three characters off `scores` in local storage, and reload. The album has 0 of 72. Both wins' dips are still kept, and retracing envelope 11's brings up a slip with three stars, but the album stays at 0. I saw no way to do that damage by playing.

## 2027-01-09, at b36a337

**One bug found.** I read the code, and tried the built page in Chromium where the last review hadn't:

- A worker's script that was slow, missing, cut short or answered with HTML, and 40 hints canceled in a row.
- 314 hints on envelopes 16 to 24 and 30 posts, of par 4 to 7, against a plain search written apart from the program. Pars, places, answers, undos and Show me's dips all agreed. Another 772 posts each opened and gave a hint within 0.1 seconds.
- Upgrades from builds of ee8abf3 and 6188974. Stars, dips and the helped mark survived, and all 24 envelopes and eight posts were unchanged.
- Wins on negative and 64-bit post numbers, Today's post in six locales and time zones, and a tab that was frozen while another won.
- Caps Lock and other keyboard layouts, a double click on the album over Reset and Redo, a resize or Back during a pull, a pinch, phone screens and forced colors.

### The bug

**On a slow or stalled connection, Hint stays at "Thinking…" for as long as the network takes.**

- **Input:** Serve the site so that the request for `/assets/worker-jobs-….js` is accepted, and answered 60 seconds later. Open `?envelope=11` in a new profile, let the page load, and press Hint. A player meets this when the signal fades between opening the page and the first hint.
- **Right answer:** "You're on par, with 4 dips to go.", within two seconds. README.md says "An answer comes within two seconds", and "If the worker's script won't load, the page searches by itself". When that request fails at once, the answer does come, in 0.1 seconds.
- **What it did:** The status said "Thinking…" for 60.1 seconds. Delays of 3 and 10 seconds gave 3.1 and 10.1, and Chromium's own throttling, with 2 seconds of latency, gave 2.3. With the request left hanging on envelope 1, three tries in two minutes got no answer, with Esc or a dip between them. Dips still worked, and once the script had arrived, later hints were quick.

### For the owner to decide

The last review's five still stand, since no code has changed. I saw two more, and neither loses a score.

1. **A pinch on the envelope makes a dip.** On a touch screen of 390 by 800, open envelope 11, and spread two fingers sideways from its middle, as if to zoom. Nothing zooms, and lifting them dips Right 6. Undo takes it back.
2. **At the bare address, a reload or Back can lose the player's place.** With nothing saved, open `/`, win with Bottom 2, and reload: envelope 2 opens, so the win isn't offered. Or win, press Next envelope, reload and press Back: the page stays on envelope 2, though without the reload it goes back to envelope 1 and offers the win. The ticket names a reload and Back as ways to come to a win, but an owner could want `/` to open the first unfinished envelope every time.
