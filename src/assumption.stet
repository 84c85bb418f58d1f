// The one way that translation's own code can crash. translate's claim allows no other, so the
// calls of this function are all that it assumes without proof.
pub fn broken(assumption: Str) -> never {
  panic("this is a bug in untangle, which assumed that {assumption}")
}
