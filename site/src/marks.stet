// Which envelopes the player has been helped with. The browser keeps that apart from the dips, so
// that damage to those can't take it away.
import ./rules/source { Source }

// An envelope that was left won is still helped, until it next opens fresh.
pub type Mark = unmarked | helped | left_won

pub const key_prefix = "helped/"

// Those that the browser wouldn't keep, which last for the visit.
var refused = Map<Source, Mark>()

// Only whether a key is there counts. So undoing a win just removes one, which full storage allows.
fn helped_key(source: Source) -> Text { "{key_prefix}{source.key()}" }

fn won_key(source: Source) -> Text { "{helped_key(source)}/won" }

fn has(key: Str) -> Bool { Storage.get(:local, key) is not none }

// Returns false if the browser refuses.
fn put(key: Str, is_wanted: Bool) -> Bool {
  has(key) == is_wanted or Storage.set(:local, key, if is_wanted { "yes" } else { none })
}

pub fn mark_of(source: Source) -> Mark {
  if @refused.get(source) is some(mark) { return mark }
  if not has(helped_key(source)) { return :unmarked }
  if has(won_key(source)) { :left_won } else { :helped }
}

pub fn keep(source: Source, mark: Mark) {
  if put(helped_key(source), mark != :unmarked) and put(won_key(source), mark == :left_won) {
    _ = @refused.swap_remove(source)
  } else {
    @refused[source] = mark
  }
}
