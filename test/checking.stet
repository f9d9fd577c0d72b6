// How the scripts in this folder check a rule. This has no main, so it isn't run as one of them.

pub fn check(holds: Bool, rule: Str) {
  if not holds { panic("this should hold: {rule}") }
}
