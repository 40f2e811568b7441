fn after(text: Str) -> Text? {
  serial = try parse(text)
  Serial { ..serial, count: try serial.count.checked_add(1) }.text()
}

expect after("1042") == "1043"
expect after("INV-0099") == "INV-0100"
expect after("999") == "1000"
expect after("2027-009") == "2027-010"
expect after("17/2027") == "18/2027"
expect after("2027") == "2028"
expect after("№ 7b") == "№ 8b"
expect after("Acme") is none
expect after("9223372036854775807") is none
expect after("99999999999999999999") is none

expect identify("INV-0042") == identify("inv 42")
expect identify("INV-0042") != identify("CN-0042")
expect identify("2026-001") != identify("2027-001")

fn family(text: Str) -> Text? { identify(text).map(number => family_of(number.series)) }

expect family("INV 2026-099") == family("inv-2027/1")
expect family("2026-099") != family(each("99", "CN 2026-099"))
expect family("100.50") != family("250.50")

fn year(text: Str) -> Int? { year_of((try identify(text)).series) }

expect year(each("INV 2026-099", "17/2026")) == 2026
expect year(each("2026", "INV-0042")) is none

test "a serial is written as it was typed" (before: Text, count: u32, after_count: Text) {
  text = "{before}{count}{after_count}"
  if parse(text) is some(serial) { expect serial.text() == text }
}

fn counts(text: Str) -> List<Int> { readings(text).map(serial => serial.count) }

expect counts("INV 041/27") == [41, 27]
expect counts("100-27") == [27, 100]
expect counts("26/27") == [27, 26]
expect counts(each("100-01", "450.25", "2026-27", "7/01/27")).size == 1
expect year(each("26-090", "INV 26/5")) == 2026
expect family("27-001") != family(each("2027-001", "12-001"))

expect plain_spelling(each("INV-0042", "inv 42", "Inv#42.")) == plain_spelling("INV42")
expect plain_spelling(each("041/27", "41-27")) == plain_spelling("41 27")
expect plain_spelling("1-12-3") != plain_spelling(each("11-2-3", "1123", "1-12-30", "1-12-3a"))

expect identify("INV-0042")?.previous() == identify("inv 41")
expect identify("INV-0")?.previous() is none
