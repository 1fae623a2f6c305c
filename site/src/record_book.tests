import ./helpers { usual_line }

test "a line's rival is cut before the hearts, whoever it was" {
  (against, parts) = each(
    ("the Verger, 47", ("the Verger", ", 47")),
    ("Lee, 9, 31", ("Lee, 9", ", 31")),
    ("\u{202e}Bo, 31", ("Bo", ", 31")),
    ("\u{2069}\u{202e}, 31", ("a friend", ", 31")),
  )

  expect PastSummer { ..usual_line, against }.against_in_parts() == parts
  expect PastSummer { ..usual_line, against: "" }.against_in_parts() is none
}
