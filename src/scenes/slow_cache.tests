// A cache that lets a scene act in the middle of an answer.
import sim
import tasks
import server/cached
import server/scenarios { Reply, TestClient, wait }
import ./clients { ask, commit }

// Each lookup takes two seconds, so that a test can act while an answer is on its way.
pub shared type SlowCache { pub entries: Map<Text, Frozen<Text>> = Map() }

pub SlowCache is cached.Store {
  fn load(self, key: Str) -> cached.Store.load {
    Sim.delay(2_000)
    :found(@entries.get(key) else return :missing)
  }

  fn add(edit self, key: Str, text: Frozen<Text>, _ttl: Duration) -> cached.Store.add {
    if @entries.has(key) { return :taken }
    @entries[key] = text
    :done
  }
}

// Asks about the matrix "app", and runs `meanwhile` halfway through the first lookup.
pub fn ask_during(client: TestClient, meanwhile: concurrent fn()) -> Reply {
  (reply, _) = tasks.all(
    () => ask(client, "app", commit(["a"])),
    () => {
      wait(1s)
      meanwhile()
    },
  )

  reply
}
