# Reviews

## 2027-01-07, at b353cfa
I read the code, and drove the built program on real terminals with small stand-in billing programs,
mostly to try `--forget`. Each case below starts with no history, and each session exits with 0.

These went as they should:
- names with accents or in another case, and odd arguments
- a torn last line, a damaged line, and a history or its folder behind a link (one that leads out of
  the folder is refused with 125)
- 150 forgets from three processes while four windows saved 32 sessions, and 150 kills during a forget
- 270 sessions of random keys at odd prompts, in windows as narrow as 2 columns, with no panic.

### Bugs, worst first
**1. After Enter at `New client? [y/N]`, forgetting keeps the client's forms, and can delete
another's.** The program asks `New client? [y/N]`, `Client name:`, `Address:` and `Invoice number:`,
once in each session.

| Sessions | `--forget Bolt` should | What it did |
|-|-|-|
| y, Bolt, 2 Low Rd, 1041; Enter, Bolt, 2 Low Rd, 1042; Enter, Bolt, 2 Low Rd, 1043 | print `Forgot 3 forms.` and leave nothing of Bolt | It printed `Forgot 1 form.` Bolt and 2 Low Rd are still on disk and are completed from B and 2, and Ctrl-O lists `1043  Bolt` and `1042  Bolt`. |
| y, Bolt, 2 Low Rd, 001; n, Bolt, 2 Low Rd, 002; y, Acme, 1 High St, 001; Enter, Acme, 9 New Sq, 002 | print `Forgot 2 forms.` and keep both of Acme's | It printed `Forgot 3 forms.` **Acme's invoice 002 and 9 New Sq are gone for good.** |

Each form names its client. NOTES.md says that a yes or no isn't the client, and that Enter alone is
no, so this breaks its rules 6 and 10. With n in place of Enter, the first row comes out right. The
list is wrong before any forgetting too: Bolt's has just the invoice where she typed y.

**2. Another prompt with "company" or "client" in it hides a form from `--forget`.** The ticket says
that every form for the client goes, as does a reminder that names nobody. NOTES.md does take the first
such prompt for the client's, but README.md's list of what may stay has neither of these cases, and
she's told that it worked.
- The program asks `Your company:` once, and then `Client:`, `Address:`, `Invoice number:`, `Fee:` and
  `Another? (y/n)`. Give Ink Studio, then Bolt's 1041 at 2 Low Rd and Acme's 1042. In a second session,
  give Ink Studio, then Acme's 1043 and Bolt's 1044. `--forget Bolt` should forget 2 forms. It printed
  `Forgot 1 form.`, and Bolt is still completed and offered 2 Low Rd.
- Without `Another?`, one session has Ink Studio, then Acme's 1041, Oak's 1042 and Bolt's 1043. The
  list should show each with its own client (rule 8). It shows `1043  300`, `1042  300  Bolt` and
  `1041  Ink Studio  Acme  300  Oak`. `--forget Bolt` then **deletes Oak's 1042 and keeps Bolt's 1043.**
- After Bolt's invoice 1042, a reminder has `Overdue invoice number:` 1042, `Email:` pay@low.example
  and `Message to client:` Please pay soon. `--forget Bolt` should forget both. It printed `Forgot 1
  form.` The email is still on disk and is suggested, and Ctrl-O lists `1042  Please pay soon`.

**3. After forgetting, a used number from a rising sequence is offered.** The program asks `Client:`
and `Fee note:`. Five sessions have Acme FN-041, Bolt FN-042, Oak FN-043, Bolt FN-044 and Acme FN-045.
Acme is then offered FN-046. After `--forget Bolt`, she should be offered that or nothing, by SPEC.md
and rule 2. She's offered **FN-045**, as "the same as the last time Client was "Acme"". README.md makes
an exception for fees, but this is a document's number, which the wrapper had been counting.

**4. After forgetting, a quantity is no longer suggested.** The program asks `Client:`, `Invoice
number:` and `Days:`. Three sessions have Acme 1041 3, Bolt 1042 4 and Oak 1043 5. Forget Bolt, and
give Acme five more invoices, 1044 to 1048, each with 3 days. The next should be offered 3, as it is in
a history that never had Bolt, and README.md says that quantities aren't held back. Nothing is offered:
"it would be a used number from a rising sequence".

**5. On a very large history, forgetting makes an open window give up.** Take 4,800 invoices, half of
them Bolt's, each with six priced items that have descriptions of their own. `--forget Bolt` took 11 s
(5 s with four items). A window that I typed in meanwhile should follow from its next key. It made no
more suggestions, and exited with 125: "the history may lack this session … it's busy".

### For the owner to decide
README.md or NOTES.md gives the limit behind all but the last of these. I saw each one.
- **Forgetting can delete another client's invoice where two forms run together.** At a single-key
  menu, she adds a client (`New client name:` Oak, and an address), and then makes her first invoice,
  for Acme. `--forget Oak` prints `Forgot 1 form.` and deletes Acme's invoice too. Nothing shows what
  will go, and it can't be undone.
- **Forgetting reports success while some details stay.** That's so for a second invoice in a session
  that asks for the client once, and for `Street:` 7 Mill Lane in an abandoned session. OAK-001 also
  stays in plain text after forgetting Oak Press.
- A client who's asked for as `Name:` can't be forgotten: "no form is for Bolt".
- A password that's typed ahead is saved in plain text, if the program prints a banner and then takes
  1.5 s to ask for it.
- A used number is offered at `Rechnung:`. After Acme 2026-10, Bolt 2026-11 and Oak 2026-12, Acme is
  offered 2026-11.
- Two windows can each Tab 1043 and enter it, with no warning.
- An address that's refused in other words ("Adresse inconnue") is suggested next time.
- Quitting at `Email it? (y/n, q to quit)` drops an invoice that has been printed, with a warning.
- With the wrapper inside itself, as an alias could do, a new invoice is listed with "(1 reminder)".
