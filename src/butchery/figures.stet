// Prints the figures that have two places, but can be too large for a Decimal.

internal fn with_two_places(hundredths: i128) -> Text {
  require hundredths >= 0

  "{hundredths / 100}.{Int(hundredths % 100).zero_pad(2)}"
}
