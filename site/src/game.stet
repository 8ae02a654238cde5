// The game that's being played.
import ./rules/album
import ./rules/attempt { Attempt }

pub var letter = album.letters[0]
pub var attempt = Attempt(album.letters[0].puzzle)
