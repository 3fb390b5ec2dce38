// Changes of money take turns, and one may wait minutes for its own.
import keys
import tasks
import server/db { Db }
import server/scenarios
import server/test_db
import ./exchange { collected, pay, sign_in_to, small_exchange, with_server }

with scenarios, Keys, keys.KeyChecks = exchange.test_keys()

const busy_time = 3s

// Holds the books, as a long change on another copy of the server would.
fn keep_books_busy() {
  until = Clock.now() + busy_time
  with db.Pool = db.new_pool(), Db = test_db.of_scene() {
    db.transaction(tx => {
      while Clock.now() < until { _ = tx.one<Int>("select id from books for update") }
    })
  }
}

// Calls `send` once the books are busy, and `meanwhile` as it waits. Returns what `send` does.
fn while_busy<T: Owned>(send: concurrent fn() -> T, meanwhile: concurrent fn()) -> T {
  (_, sent, _) = tasks.all(
    keep_books_busy,
    () => {
      _ = tasks.sleep(200ms)
      send()
    },
    () => {
      _ = tasks.sleep(1s)
      meanwhile()
    },
  )
  sent
}

test "a publisher can read its balance while a day's payments wait for their turn" {
  with_server(() => {
    ads = small_exchange()
    ann = sign_in_to(ads.news, "ann").with_timeout(1s)
    statuses = while_busy(
      () => tasks.map_index(20, i => pay(ads, "wire {i}", 50).status()),
      () => {
        expect ann.get("/publishers/{ads.news}/balance").end is :status(200)
      },
    )

    expect statuses.all(status => status == 201)
    expect collected(ads.invoice) == [600, 300, 100]
  })
}
