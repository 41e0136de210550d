// The first of "Admin", "Admin 2", "Admin 3" and so on that isn't taken, if `base` is "Admin".
pub fn free_name(base: Str, is_taken: pure fn(Str) -> Bool) -> Text {
  claim not is_taken(result)

  var name: Text = base, number = 1
  while is_taken(name) {
    number += 1
    name = "{base} {number}"
  }

  name
}

expect free_name("Run", _ => false) == "Run"
expect free_name("Run", name => name is "Run" | "Run 2" | "Run 4") == "Run 3"
