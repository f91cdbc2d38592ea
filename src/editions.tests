import server/scenarios { anonymous }
import ./scenes { with_server }

with scenarios

test "there's no reference until one is published" {
  with_server(() => { expect anonymous().get("/reference").status() == 404 })
}
