import keys
import server/scenarios { anonymous }
import ./exchange { add_publisher, admin, refusal, with_server }

with scenarios, Keys, keys.KeyChecks = exchange.test_keys()

test "a publisher needs a name of its own, and a rate from 0 to 100%" {
  with_server(() => {
    _ = add_publisher("Daily News")
    again = `{"name":"Daily News","fee_bps":0}`
    expect refusal(admin().post("/publishers", again)) == "409 name_taken"
    expect anonymous().post("/publishers", again).status() == 401
    expect admin().post("/publishers", `{"name":" ","fee_bps":0}`).status() == 400
    expect admin().post("/publishers", `{"name":"A","fee_bps":-1}`).status() == 400
    expect admin().post("/publishers", `{"name":"A","fee_bps":10001}`).status() == 400
    expect admin().post("/publishers", `{"name":"A","fee_bps":10000}`).status() == 201
  })
}
