// What the scripts in this folder share. It has no `main`, so it isn't run as one of them.

pub fn confirm(what: Str, is_right: Bool) {
  if not is_right { panic("{what} went wrong") }
}
