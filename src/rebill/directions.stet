// Inbound and outbound traffic, for a contract that bills the busier of the two.

pub table Direction | label: Str {
  inbound           | "in"
  outbound          | "out"
}
