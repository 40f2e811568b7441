expect of(each("Overdue invoice number", "Invoice", "Customer invoice ref")) == :invoice_number
expect of(each("Number", "Client reference")) == :other_number
expect of(each("Client address", "E-mail", "Invoice email")) == :address
expect of(each("Invoice date", "Phone number", "Number of copies")) == :detail
expect of("Print the invoice? (yes/no)") == :yes_or_no
expect of("Another invoice? (yes/no)") == :another
