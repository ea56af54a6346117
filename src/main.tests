// The commands are tested in command_tests/.

test "a name loses its folders and its last extension" {
  expect name_of(each("desk", "desk.", "desk.json", "/a.b/desk", "../a/desk.csv")) == "desk"
  expect name_of("a/.json") == ".json" and name_of(".desk.json") == ".desk"
}
