// What the scripts in test/ share.

// A script has no `expect`, so this ends it if a rule is broken.
pub fn check(holds: Bool, rule: Str) {
  if not holds { panic("broken: {rule}") }
}
