// What a program in soak/ writes in place of `expect`.

// `rule` says what should be so, with any figures that would help if it isn't.
pub fn check(holds: Bool, rule: Str) {
  if holds { return }
  Log.line("this doesn't hold: {rule}")
  panic("a check failed")
}
