// The styles that a wall can be climbed in.

// The best is first.
pub table Style | title: Str | is_clean: Bool {
  onsight       | "ONSIGHT"  | true
  redpoint      | "REDPOINT" | true
  dogged        | "DOGGED"   | false
  aided         | "AIDED"    | false
}
