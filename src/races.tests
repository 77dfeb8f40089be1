// Sends requests at the same moment, for any scene to use.
import calls { ExportCall }
import tasks
import server/scenarios { Reply, TestClient }

// A request without the type of its result, so that different kinds can share a list.
pub data Rival { asker: TestClient, path: Text, body: Text }

pub fn rival<T: Owned>(asker: TestClient, call: ExportCall<T>) -> Rival {
  Rival { asker, path: call.path, body: call.body }
}

// Returns each rival's reply. The whole scene is run again for each order that's tried.
pub fn race(rivals: [Rival]) -> List<Reply> {
  simulate(only: [], () => tasks.map_index(rivals.size, i => {
    Rival { asker, path, body } = rivals[i]
    asker.with_header("idempotency-key", "rival-{i}").post(path, body)
  }))
}

// The message of the one request that was refused.
pub fn only_refusal(replies: [Reply]) -> Text {
  [refusal] = replies.filter(it => it.status() >= 300) else panic("just one is refused")
  refusal.text_at("message")
}
