// The open envelope's help, as rules/aid.stet decides it. The browser keeps each envelope's mark
// apart from its dips, so that damage to those can't take the mark away.
import storage
import ./links
import ./rules/aid { Aid, Event, Mark, aid_after }
import ./rules/source { Source }

const key_prefix = "helped/"

pub var aid = Aid.unaided

// The marks that the browser wouldn't keep, which last for the visit.
var refused = Map<Source, Mark>()

live other_tabs = storage.watch(key_prefix, on.outside_change: follow(:mark_checked))

// The mark is read afresh each time, since this tab may not have heard of another's change.
pub fn follow(event: Event) {
  (next, to_save) = aid_after(event, @aid, mark_of(links.wanted))
  @aid = next
  if to_save is some(mark) { keep(links.wanted, mark) }
}

// Only whether a key is there counts. So undoing a win just removes one, which full storage allows.
fn helped_key(source: Source) -> Text { "{key_prefix}{source.key()}" }

fn won_key(source: Source) -> Text { "{helped_key(source)}/won" }

fn has(key: Str) -> Bool { Storage.get(:local, key) is not none }

// Returns false if the browser refuses.
fn put(key: Str, is_wanted: Bool) -> Bool {
  has(key) == is_wanted or Storage.set(:local, key, if is_wanted { "yes" } else { none })
}

fn mark_of(source: Source) -> Mark {
  if @refused.get(source) is some(mark) { return mark }
  if not has(helped_key(source)) { return :unmarked }
  if has(won_key(source)) { :left_won } else { :marked }
}

fn keep(source: Source, mark: Mark) {
  if put(helped_key(source), mark != :unmarked) and put(won_key(source), mark == :left_won) {
    _ = @refused.swap_remove(source)
  } else {
    @refused[source] = mark
  }
}
