// What the scripts share. It has no `main`, so it isn't run as one.

pub fn check(holds: Bool, rule: Str) {
  if not holds { panic("broken: {rule}") }
}
