// The page's address, which says what envelope to open.
import locale
import router
import ./collection
import ./rules/source { Source }

// This is fixed when the page opens, so that finishing an envelope doesn't whisk it away.
var default_source = collection.first_unfinished()
pub live wanted = read_address() else @default_source

live is_address_bare = ["post", "envelope"].all(name => router.query(name) is none)
live is_link_damaged = read_address() is none and not @is_address_bare

// Whether the status is still saying that the link led nowhere.
pub var has_notice = @is_link_damaged

task renew_notice {
  restart on @is_link_damaged

  @has_notice = @is_link_damaged
}

pub fn dismiss_notice() { @has_notice = false }

fn read_address() -> Source? {
  if router.query("post")?.to_int() is some(seed) { return :post(seed) }
  Source.numbered(try router.query("envelope")?.to_int())
}

fn link_to(target: Source) -> Href {
  match target {
    :album(number) => "?envelope={number}"
    :post(seed) => "?post={seed}"
  }
}

pub fn go_to(next: Source) { router.push(link_to(next)) }

// What a bare address opens changes with the scores, so a reload or Back couldn't return by it.
task name_envelope {
  run while @is_address_bare

  router.replace(router.with_current_query(link_to(@default_source)))
}

// Everyone gets the same envelope on the same date.
pub fn todays_post() -> Source {
  today = locale.local_date(Clock.now()) else return lucky_dip()
  :post(Int(today.year) * 10_000 + Int(today.month) * 100 + Int(today.day))
}

pub fn lucky_dip() -> Source { :post(Random.below(1_000_000)) }
