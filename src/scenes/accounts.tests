import keys
import server/scenarios { anonymous }
import ./exchange { add_finance, add_publisher, admin, refusal, sign_in_to, with_server }

with scenarios, Keys, keys.KeyChecks = exchange.test_keys()

test "only the admin hands out tokens, and a replaced or revoked one stops working" {
  with_server(() => {
    fay = add_finance("fay")
    expect fay.get("/publishers").status() == 200 and anonymous().get("/publishers").status() == 401
    expect fay.post("/accounts", `{"name":"x","role":"finance"}`).status() == 403
    expect fay.post("/accounts/1/token", "").status() == 403

    again = exchange.with_token("fay", admin().post("/accounts/1/token", "").text_at("token"))
    expect fay.get("/publishers").status() == 401 and again.get("/publishers").status() == 200
    expect admin().delete("/accounts/1/token").status() == 204
    expect again.get("/publishers").status() == 401
    expect admin().get("/accounts").text_at("items.0.name") == "fay"
  })
}

test "an account's role and publisher have to agree" {
  with_server(() => {
    _ = add_publisher("Daily News")
    for body in [
      `{"name":"x","role":"admin"}`,
      `{"name":"x","role":"publisher"}`,
      `{"name":"x","role":"finance","publisher_id":1}`,
    ] {
      expect admin().post("/accounts", body).status() == 400
    }

    unknown = `{"name":"x","role":"publisher","publisher_id":2}`
    expect refusal(admin().post("/accounts", unknown)) == "422 unknown_publisher"
  })
}

test "a publisher sees only itself, and can't set its own fee" {
  with_server(() => {
    (news, blog) = (add_publisher("Daily News"), add_publisher("Food Blog"))
    ann = sign_in_to(news, "ann")
    expect ann.get("/publishers/{news}").text_at("name") == "Daily News"
    expect ann.get("/publishers/{blog}").status() == 404
    expect ann.get("/publishers").status() == 403
    expect ann.put("/publishers/{news}/fee", `{"fee_bps":0}`).status() == 403

    fay = add_finance("fay")
    expect fay.put("/publishers/{blog}/fee", `{"fee_bps":500}`).status() == 200
    expect fay.get("/publishers/{blog}").int_at("fee_bps") == 500
    expect fay.get("/publishers/99").status() == 404
  })
}
