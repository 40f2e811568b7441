expect asks_for_list("Item (blank to finish): ")
expect has_number_word(each("Invoice no.", "Invoice #", "Invoice", "Our reference"))
expect not has_number_word(each("Invoice amount", "Notes"))

expect asks_for_serial(each("Number", "Invoice", "Our ref.", "Job #", "Customer invoice no"))
expect asks_for_serial(each("Client PO number", "Fee note number", "Number of the invoice"))
expect not asks_for_serial(each("Number of copies", "# of pages", "Number of invoice copies"))
expect not asks_for_serial(each("Customer number", "Option no.", "Invoice amount", "Description"))

expect not asks_for_serial(each("House number", "Phone no.", "Mobile #"))
expect asks_for_serial(each("Phone order number", "In-house invoice number"))
