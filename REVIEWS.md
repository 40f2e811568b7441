# Reviews

## 2027-01-07, at b353cfa
I read the code, and drove the built program on real terminals with small stand-in billing programs,
mostly to try `--forget`. Each case below starts with no history, and each session exits with 0.

These went as they should:
- names with accents or in another case, and odd arguments
- a torn last line, a damaged line, and a history or its folder behind a link (one that leads out of
  the folder is refused with 125)
- 150 forgets from three processes while four windows saved 32 sessions, and 150 kills during a forget
- 270 sessions of random keys at odd prompts, in windows as narrow as 2 columns, with no panic.

### Bugs, worst first
**1. After Enter at `New client? [y/N]`, forgetting keeps the client's forms, and can delete
another's.** The program asks `New client? [y/N]`, `Client name:`, `Address:` and `Invoice number:`,
once in each session.

| Sessions | `--forget Bolt` should | What it did |
|-|-|-|
| y, Bolt, 2 Low Rd, 1041; Enter, Bolt, 2 Low Rd, 1042; Enter, Bolt, 2 Low Rd, 1043 | print `Forgot 3 forms.` and leave nothing of Bolt | It printed `Forgot 1 form.` Bolt and 2 Low Rd are still on disk and are completed from B and 2, and Ctrl-O lists `1043  Bolt` and `1042  Bolt`. |
| y, Bolt, 2 Low Rd, 001; n, Bolt, 2 Low Rd, 002; y, Acme, 1 High St, 001; Enter, Acme, 9 New Sq, 002 | print `Forgot 2 forms.` and keep both of Acme's | It printed `Forgot 3 forms.` **Acme's invoice 002 and 9 New Sq are gone for good.** |

Each form names its client. NOTES.md says that a yes or no isn't the client, and that Enter alone is
no, so this breaks its rules 6 and 10. With n in place of Enter, the first row comes out right. The
list is wrong before any forgetting too: Bolt's has just the invoice where she typed y.

**2. Another prompt with "company" or "client" in it hides a form from `--forget`.** The ticket says
that every form for the client goes, as does a reminder that names nobody. NOTES.md does take the first
such prompt for the client's, but README.md's list of what may stay has neither of these cases, and
she's told that it worked.
- The program asks `Your company:` once, and then `Client:`, `Address:`, `Invoice number:`, `Fee:` and
  `Another? (y/n)`. Give Ink Studio, then Bolt's 1041 at 2 Low Rd and Acme's 1042. In a second session,
  give Ink Studio, then Acme's 1043 and Bolt's 1044. `--forget Bolt` should forget 2 forms. It printed
  `Forgot 1 form.`, and Bolt is still completed and offered 2 Low Rd.
- Without `Another?`, one session has Ink Studio, then Acme's 1041, Oak's 1042 and Bolt's 1043. The
  list should show each with its own client (rule 8). It shows `1043  300`, `1042  300  Bolt` and
  `1041  Ink Studio  Acme  300  Oak`. `--forget Bolt` then **deletes Oak's 1042 and keeps Bolt's 1043.**
- After Bolt's invoice 1042, a reminder has `Overdue invoice number:` 1042, `Email:` pay@low.example
  and `Message to client:` Please pay soon. `--forget Bolt` should forget both. It printed `Forgot 1
  form.` The email is still on disk and is suggested, and Ctrl-O lists `1042  Please pay soon`.

**3. After forgetting, a used number from a rising sequence is offered.** The program asks `Client:`
and `Fee note:`. Five sessions have Acme FN-041, Bolt FN-042, Oak FN-043, Bolt FN-044 and Acme FN-045.
Acme is then offered FN-046. After `--forget Bolt`, she should be offered that or nothing, by SPEC.md
and rule 2. She's offered **FN-045**, as "the same as the last time Client was "Acme"". README.md makes
an exception for fees, but this is a document's number, which the wrapper had been counting.

**4. After forgetting, a quantity is no longer suggested.** The program asks `Client:`, `Invoice
number:` and `Days:`. Three sessions have Acme 1041 3, Bolt 1042 4 and Oak 1043 5. Forget Bolt, and
give Acme five more invoices, 1044 to 1048, each with 3 days. The next should be offered 3, as it is in
a history that never had Bolt, and README.md says that quantities aren't held back. Nothing is offered:
"it would be a used number from a rising sequence".

**5. On a very large history, forgetting makes an open window give up.** Take 4,800 invoices, half of
them Bolt's, each with six priced items that have descriptions of their own. `--forget Bolt` took 11 s
(5 s with four items). A window that I typed in meanwhile should follow from its next key. It made no
more suggestions, and exited with 125: "the history may lack this session … it's busy".

### For the owner to decide
README.md or NOTES.md gives the limit behind all but the last of these. I saw each one.
- **Forgetting can delete another client's invoice where two forms run together.** At a single-key
  menu, she adds a client (`New client name:` Oak, and an address), and then makes her first invoice,
  for Acme. `--forget Oak` prints `Forgot 1 form.` and deletes Acme's invoice too. Nothing shows what
  will go, and it can't be undone.
- **Forgetting reports success while some details stay.** That's so for a second invoice in a session
  that asks for the client once, and for `Street:` 7 Mill Lane in an abandoned session. OAK-001 also
  stays in plain text after forgetting Oak Press.
- A client who's asked for as `Name:` can't be forgotten: "no form is for Bolt".
- A password that's typed ahead is saved in plain text, if the program prints a banner and then takes
  1.5 s to ask for it.
- A used number is offered at `Rechnung:`. After Acme 2026-10, Bolt 2026-11 and Oak 2026-12, Acme is
  offered 2026-11.
- Two windows can each Tab 1043 and enter it, with no warning.
- An address that's refused in other words ("Adresse inconnue") is suggested next time.
- Quitting at `Email it? (y/n, q to quit)` drops an invoice that has been printed, with a warning.
- With the wrapper inside itself, as an alias could do, a new invoice is listed with "(1 reminder)".

## 2027-01-07, second review, at 1816f49
The code is the same as above, so I left `--forget` alone. I drove the built program on real terminals,
and looked at sessions with several invoices, at answers that resemble a rising number or a date, and
at what the billing program inherits. Each case starts with no history, on 7 January 2027. Each session
exits with 0, and there's no warning unless I say so.

These went as they should:
- the umask, limits, open files, terminal modes and window size that the program gets
- windows from 0 by 0 to 5000 by 3000, `TERM=dumb`, `LC_ALL=C`, Latin-1 typing, and odd `TZ` and
  `XDG_DATA_HOME`
- Ctrl-Z and `fg` in the middle of a line, the terminal's modes after four signals, and 4 MB of output
- 1,200 invoices of 30 items each, where it started in 0.5 s and no later prompt took 0.2 s.

### Bugs, worst first
**1. Two invoices in a session become one: the first is lost, and the second goes to the first's
client.** The program asks `Client:`, `Is the address on file still correct? (y/n)`, `Invoice number:`,
`Fee:` and `Another? (y/n)`. Give Acme, y, 1041, 450, y. Then give Bolt, n, 8 Kiln Yard at `New
address:`, 1042, 300, n.

Ctrl-O should list `1041  Acme  450`, which was finished before the no, and 1042 as Bolt's or not at
all (NOTES.md, rule 8). It lists just **`1042  Acme  300`**.

A remark does the same, with `Address:` in place of the check. Give Acme, 1 High St, 1041, 450, y and
Bolt. The program prints `Last invoice: 1038 (cancelled)` and goes on. Give 2 Low Rd, 1042, 300, n. The
list is as above, and **Acme is next offered Bolt's address**, as "the same as the last time Client was
"Acme"". `--forget Bolt` says that no form is for Bolt. NOTES.md lets words like these drop answers,
but not give one client's to another.

**2. A used invoice number is offered if it looks like a date.** The program asks `Client:` and
`Invoice number:`, and she numbers by year, month and count. Three sessions have Acme 2027/01/01, Bolt
2027/01/02 and Oak 2027/01/03. Acme should then be offered 2027/01/04 or nothing. README.md says that
two in a row at such a prompt make a sequence, and that no used number is offered there again, as do
SPEC.md and rule 2. She's offered **2027/01/01**, as "6 days before today, like the last time Client
was "Acme"". It's the same with the count first: 01/01/2027, 02/01/2027 and 03/01/2027.

**3. Addresses, phone numbers and fees are counted on.** Each session has `Client:` and one more prompt.
README.md says that "a house or a phone number is never counted on", and that fees that rise by chance
may still come round again.

| Prompt | Sessions | Acme should get | Acme gets |
|-|-|-|-|
| `Address:` | Acme 12 High St; Bolt 13 High St | 12 High St | **14 High St** |
| `Phone:` | Acme 020 7946 0101; Bolt 020 7946 0102 | 020 7946 0101 | **020 7946 0103** |
| `Fee:` | Acme 450; Bolt 199; Oak 200; Acme 450; Bolt 249; Oak 250; Acme 450 six times | 450 | **251** |

A longer history doesn't put it right. Give Acme 12 High St, Pine 7 Mill Lane and Oak "Unit 4, Kiln
Yard", three times round. Then give Bolt 13 High St, Acme, Pine, Elm "Unit 5, Kiln Yard", and five more
each of Pine and Acme at their usual addresses. Pine, Acme and a new client are all offered 14 High St,
which nobody has.

**4. A refused form is kept as the invoice if the program pauses before going back.** At `Choice:`,
give 1, and then Acme, 1 Hihg St, 1041, a fee of 4500 and a due date of "soon". The program prints
`Error: bad date.` and `Press Enter to continue`, and then goes back to `Choice:`. Give 1, Acme, 1 High
St, 1041, 450 and 2027-02-06, and leave with 3.

Ctrl-O should list `1041  Acme  450  2027-02-06`, as it does without the pause. NOTES.md says that all
since that question is dropped, and rule 9 that nothing rejected is listed. It lists **`1041 (1
reminder)  Acme  4500`**.

**5. A job that the billing program leaves running is killed.** Take this script:

    printf 'Client: '; read c; (sleep 1; echo done > out.pdf) & echo Printing

Run from an interactive shell, it writes out.pdf, and so it should under the wrapper. There, it prints
`Printing` and exits with 0, but **out.pdf is never written**. That would lose an invoice that's made or
sent in the background, and README.md doesn't mention it. A job under `nohup` or `setsid` survives.

**6. Dates that don't exist are offered.** The program asks `Client:` and `Issue date:`. Two sessions
have Acme 29 Sept 2026 and Bolt 30 Sept 2026. Oak should be offered a real date or nothing, and NOTES.md
says that no date is worked out from one in a style that the wrapper can't write. She's offered **31
Sept 2026**, as "this number rises by one". So too 30 and 31 dec 2026 give 32 dec 2026, and 2026.12.30
and 2026.12.31 give 2026.12.32.

### For the owner to decide
README.md or NOTES.md gives the limit behind each of these. I saw each one.
- **One cancelled form can drop a whole session, with no warning.** From a menu, she makes 1041 and
  1042, and then a third form ends with `Cancelled.` and `Press Enter to continue`. The list is empty.
- **A reminder can be offered another client's email.** After two reminders for Acme's 1041 that name
  nobody, one for Bolt's 1042 is offered pay@acme.example at `Email:`.
- An invoice that she issues again to correct it is taken for a reminder. After 1041 for 4500 and 1041
  for 450, the list has `1041 (1 reminder)  Acme  4500`.
- No at `Invalid fee. Try again? (y/n)` goes back to the menu with nothing made, but 1041 is listed.
- A printed invoice that begins with its number and "Payment must be received within 30 days" counts
  as a refusal of the last answer, so the fee is dropped each time.
- If the program shows the invoice in `less`, scrolling with Ctrl-D abandons the session, with a
  warning.
