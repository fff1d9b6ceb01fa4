// What the scripts in this folder share. It has no main, so it isn't a script itself.

pub fn check(holds: Bool, rule: Str) {
  if not holds { panic("expected that {rule}") }
}
