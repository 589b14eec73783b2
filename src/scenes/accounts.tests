// Adding accounts, and handing out their tokens.
import json
import server/scenarios { anonymous }
import ../main { with_server }
import ./helpers { add_account, add_device, admin }

with main

test "only coordinators hand out tokens, and a new token ends the last one" {
  with_server(() => {
    (phone, sita) = (add_device("phone"), add_account("sita", "coordinator"))
    expect anonymous().post("/accounts/2/token", "").status() == 401
    expect phone.post("/accounts/2/token", "").status() == 403
    expect sita.post("/accounts/2/token", "").status() == 201
    expect phone.post("/accounts/2/token", "").status() == 401
  })
}

test "an account needs a name of 1 to 100 characters and a known role, and a token needs an account" {
  with_server(() => {
    for (name, role, status) in [
      (Text(""), "device", 400),
      ("क".repeat(101), "device", 400),
      (Text("phone"), "admin", 400),
      ("क".repeat(100), "device", 201),
    ] {
      body = json.object().text("name", name).text("role", role).finish()
      expect admin().post("/accounts", body).status() == status
    }

    expect admin().post("/accounts/999/token", "").status() == 404
  })
}
