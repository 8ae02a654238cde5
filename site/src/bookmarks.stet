// The dips of half-played envelopes, which the browser keeps between visits.
import ./rules/attempt { Attempt }
import ./rules/bookmark { bookmark_of, resume }
import ./rules/puzzle { Puzzle }
import ./rules/source { Source }

// Each envelope has a key of its own, so that no tab ever rewrites another envelope's dips.
fn key_for(source: Source) -> Text { "dips/{source.key()}" }

pub fn reopen(source: Source, puzzle: Puzzle) -> Attempt {
  resume(puzzle, Storage.get(:local, key_for(source)))
}

// Returns false if the browser refuses.
pub fn keep(source: Source, attempt: Attempt) -> Bool {
  if Storage.set(:local, key_for(source), bookmark_of(attempt)) { return true }

  // What was kept before may have dips that the player has since undone.
  _ = Storage.set(:local, key_for(source), none)
  false
}
