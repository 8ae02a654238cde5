// The answer to "where do I stand?", while it's being worked out and while it shows.
import worker
import ./rules/attempt { Attempt }
import ./rules/hint { Hint, hint_for }

// How long a hint waits for a worker to start. The rest of its two seconds is for the search.
const patience = 300ms

pub var answer: Hint? = none
pub live is_thinking = ask.running

// Whether a worker has answered the latest call of `start_worker`.
var has_worker = false

// A worker only starts when it's given a job. This one does nothing, so its answer comes as soon as
// there's a worker, and `ask` can time the start apart from the search.
//
// A worker's script comes over the network, and comes again after a canceled search has ended the
// worker. No hint stops this, so a script that's too late for one hint is there for the next.
action start_worker() {
  skip if running

  @has_worker = false
  @has_worker = await worker.run(() => true) else false
}

// If no worker starts in time, the page does the search itself. Only the start is timed, so that a
// slow device doesn't search twice.
pub action ask(attempt: Attempt) {
  skip if running

  start_worker()
  await race(() => { await until not start_worker.running }, () => await sleep(patience))
  found = if @has_worker { await worker.run(() => hint_for(attempt)) } else { none }
  @answer = found else hint_for(attempt)
}

pub fn dismiss() {
  ask.stop()
  @answer = none
}
