expect default_choice(each("Print? [y/N] ", "Correct (Y/N)? ", "Proceed [no]: ")) == :no
expect default_choice("Print? [Y/n] ") == :yes
expect default_choice(each("Confirm invoice no: ", "Correct? ", "")) is none

expect asks_yes_or_no(each("Again [Y/n]: ", "Is it wrong? ", "Invalid. Try again? "))
expect not asks_yes_or_no(each("Invalid, try again: ", "Incorrect. Fee? ", "What is the fee? "))
expect not complains(each("Is anything wrong?", "Anything incorrect (y/n):"))
expect complains(each("Bad date. Is anything else wrong?", " is invalid. Go on?"))

expect complains("ERROR: that isn't a date")
expect complains("Can't find that client.")
expect not complains("Terrors of the Deep, cover")
expect asks_again("Invalid date, try again: ")
expect not asks_again("Amount (must be in euros): ")
expect cancels(each("Cancelled.", "Last entry discarded", "Invoice 1043 cancelled."))
expect not cancels("Last invoice: 1038 (cancelled)")
expect asks_for_list("Item (blank to finish): ")
expect has_number_word(each("Invoice no.", "Invoice #", "Invoice", "Our reference"))
expect not has_number_word(each("Invoice amount", "Notes"))

expect asks_for_serial(each("Number", "Invoice", "Our ref.", "Job #", "Customer invoice no"))
expect asks_for_serial(each("Client PO number", "Fee note number", "Number of the invoice"))
expect not asks_for_serial(each("Number of copies", "# of pages", "Number of invoice copies"))
expect not asks_for_serial(each("Customer number", "Option no.", "Invoice amount", "Description"))

expect not asks_for_serial(each("House number", "Phone no.", "Mobile #"))
expect asks_for_serial(each("Phone order number", "In-house invoice number"))

expect role_of(each("Overdue invoice number", "Invoice", "Customer invoice ref")) == :invoice_number
expect role_of(each("Number", "Client reference")) == :other_number
expect role_of(each("Client address", "E-mail", "Invoice email")) == :address
expect role_of(each("Invoice date", "Phone number", "Number of copies")) == :detail
expect role_of("Print the invoice? (yes/no)") == :yes_or_no
expect role_of("Another invoice? (yes/no)") == :another

expect before_pause(each("Press Enter", "(Hit any key)", "-- Press RETURN to go on --")) is not none
expect before_pause("Error: bad date (press Enter)") == "Error: bad date ("
expect before_pause("Oak Press not found. Press Enter.") == "Oak Press not found. "

expect before_pause(each("Notes (press Enter to continue):", "Enter:", "Press Enter for Bolt"))
  is none
