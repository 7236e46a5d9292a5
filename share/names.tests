// Arabic that's copied from a PDF often has a character for each shape of a letter.
expect as_seen("\u{fef3}\u{feee}\u{feb3}\u{fed2}") == as_seen("يوسف")

expect as_seen(each("Abdal Aziz", "Abd Alaziz", "Abd al-Aziz", "Abd al Azīz"))
  != as_seen("Abd al Aziz")
