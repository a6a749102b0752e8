// These tests run the real server on a simulated network, disk and clock.
import server/scenarios { anonymous }
import ./scenes { with_server }

with scenarios

test "a new server has no themes" {
  with_server(() => {
    expect anonymous().get("/releases/1/themes/light").status() == 404
  })
}
