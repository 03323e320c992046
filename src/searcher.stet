// Runs a search on a helper thread, while the connection that asked for it carries on.
import cores
import tasks
import ./queries
import ./refusal { Refusal }
import ./terms { Offer }

// This is a port so that a scene, in which work takes no time, can make a search last.
pub port Searcher {
  search(standing: [Offer]) within forever -> Text
}

default Searcher = HelperThread {}

type HelperThread {}

HelperThread is Searcher {
  fn search(self, standing: [Offer]) -> Searcher.search {
    :ok(cores.compute(() => queries.best_of(standing)) else return :canceled)
  }
}

// The search that a call of `run` has under way.
pub shared port Search = Progress { is_over, wake_at_end, end }

pub type Progress { has_ended: Bool = false, waiter: tasks.Notify? = none }

pub fn Progress.new() -> Progress { Progress {} }

fn Progress.is_over(self) -> Bool { @has_ended }

// A connection waits on one key at a time, so it lends the search the one that it has for news.
fn Progress.wake_at_end(edit self, key: tasks.Notify) { @waiter = key }

fn Progress.end(edit self) {
  @has_ended = true
  if @waiter is some(key) { key.wake_all() }
}

// Returns the reply to BEST, and marks the Search as over.
pub fn run(standing: [Offer]) -> Text {
  outcome = Searcher.search(standing)
  Search.end()
  if outcome is :ok(reply) { reply } else { "ERR {Refusal.busy.words()}" }
}
