// The dips of each envelope's best win, which the browser keeps between visits.
import ./rules/puzzle { Puzzle }
import ./rules/source { Source }
import ./rules/win { Win, read_win, text_to_keep }

// Each envelope has a key of its own, so that no tab ever rewrites another envelope's win.
fn key_for(source: Source) -> Text { "wins/{source.key()}" }

pub fn kept(source: Source, puzzle: Puzzle) -> Win? {
  read_win(puzzle, Storage.get(:local, key_for(source)))
}

// Another tab may have kept a better win since this one opened, so that's read again. If the
// browser refuses, the earlier win stays.
pub fn keep(source: Source, win: Win) {
  key = key_for(source)
  _ = Storage.set(:local, key, text_to_keep(Storage.get(:local, key), win))
}
