expect at(each("Issue date", "Reference date", "Note")).is_date(each("2027/01/03", "12/24/2026"))
expect not at("Invoice number").is_date("2027/01/03")
expect not at("Issue date").is_date("1043")
