// The jobs that someone can hold in the chapel. One person may hold both.
pub table Office | label: Str {
  trustee        | "Trustee"
  treasurer      | "Treasurer"
}
