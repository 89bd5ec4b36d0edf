// The scripts in this folder are programs, so they have no `expect`.

pub fn check(holds: Bool, what: Str) {
  if holds { return }
  Log.line("{what}")
  panic("a check failed")
}
