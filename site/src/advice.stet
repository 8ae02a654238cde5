// The answer to "where do I stand?", while it's being worked out and while it shows.
import worker
import ./rules/attempt { Attempt }
import ./rules/hint { Hint, hint_for }

pub var answer: Hint? = none
pub live is_thinking = ask.running

// If the worker's script won't load, as when the network has gone, the page does the search itself.
pub action ask(attempt: Attempt) {
  skip if running

  @answer = await worker.run(() => hint_for(attempt)) else hint_for(attempt)
}

pub fn dismiss() {
  ask.stop()
  @answer = none
}
