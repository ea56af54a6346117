test "a name loses its folders and its last extension" {
  expect of_file(each("desk", "desk.", "desk.json", "/a.b/desk", "../a/desk.csv")) == "desk"
  expect of_file("a/.json") == ".json" and of_file(".desk.json") == ".desk"
}
