// Runs a search on a helper thread.
import cores
import ./queries
import ./refusal { Refusal }
import ./terms { Offer }

// This is a port so that a scene, in which work takes no time, can make a search last.
pub port Searcher {
  search(standing: [Offer]) within forever -> Text
}

default Searcher = HelperThread {}

type HelperThread {}

HelperThread is Searcher {
  fn search(self, standing: [Offer]) -> Searcher.search {
    :ok(cores.compute(() => queries.best_of(standing)) else return :canceled)
  }
}

// Returns the reply to BEST.
pub fn run(standing: [Offer]) -> Text {
  if Searcher.search(standing) is :ok(reply) { reply } else { "ERR {Refusal.busy.words()}" }
}
