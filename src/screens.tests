import server/scenarios { anonymous, kill, start }
import ./scenes { admin, with_server }

const gowning = `{"name":"Gowning room","place":"gowning_room"}`

test "a screen is added once, and survives a crash" with scenarios {
  with_server(() => {
    expect admin().put("/screens/gown", gowning).status() == 201
    kill()
    start([])
    expect admin().put("/screens/gown", gowning).status() == 200
  })
}

test "a stranger, a bad id and a bad place are refused" with scenarios {
  with_server(() => {
    expect anonymous().put("/screens/gown", gowning).status() == 401
    expect admin().put("/screens/Gown", gowning).status() == 404
    expect admin().put("/screens/gown", gowning.replace("gowning_room", "roof")).status() == 400
  })
}
