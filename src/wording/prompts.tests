expect question_in("Client: ", []) == "Client"
expect question_in("  Invoice   number [1042] > ", []) == "Invoice number"
expect question_in("Number (last was 41)? ", []) == "Number"
expect question_in("Amount (net): ", []) == "Amount (net)"
expect question_in("Address line 2: ", []) == "Address line 2"
expect question_in("Due date for INV-1042: ", []) == "Due date for …"
expect question_in("Address for Acme Ltd: ", ["Acme", "Acme Ltd"]) == "Address for …"
expect question_in("Another invoice? ", ["invoice"]) == "Another invoice"
expect question_in("Invoice number: ", ["Invoice"]) == "Invoice number"
expect question_in("Your Address: ", ["Add"]) == "Your Address"
expect question_in("[Client] ", []) == "[Client]"
expect question_in("Größe [: ", []) == "Größe ["

test "any prompt names a question" (prompt: Text, answers: List<Text>) {
  expect not question_in(prompt, answers).ends_with(":")
}

expect numbers_in("Invoice number [1043]: ") == ["1043"]
expect numbers_in("Job (default: Issue 44 cover)") == ["44", "Issue 44", "Issue 44 cover"]
expect numbers_in("Notes [optional]: ").is_empty()

expect defaults_in("Client [ Bolt ] [q to quit] [: ") == ["Bolt", "q to quit"]
