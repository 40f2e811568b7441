expect not complains(each("Is anything wrong?", "Anything incorrect (y/n):"))
expect complains(each("Bad date. Is anything else wrong?", " is invalid. Go on?"))

expect complains("ERROR: that isn't a date")
expect complains("Can't find that client.")
expect not complains("Terrors of the Deep, cover")
expect asks_again("Invalid date, try again: ")
expect not asks_again("Amount (must be in euros): ")
expect cancels(each("Cancelled.", "Last entry discarded", "Invoice 1043 cancelled."))
expect not cancels("Last invoice: 1038 (cancelled)")

expect before_pause(each("Press Enter", "(Hit any key)", "-- Press RETURN to go on --")) is not none
expect before_pause("Error: bad date (press Enter)") == "Error: bad date ("
expect before_pause("Oak Press not found. Press Enter.") == "Oak Press not found. "

expect before_pause(each("Notes (press Enter to continue):", "Enter:", "Press Enter for Bolt"))
  is none
