# Notes

## Rules that must always hold
1. Nothing reaches the billing program unless I typed it, or accepted it while it was on the screen.
2. I'm never offered a number from a rising sequence that I've already used, even after a crash, in a
   second window, under an earlier version or for a client that I've forgotten. At a prompt that asks
   for a number or a reference, a sequence stays learned however many reminders I send. A reminder for
   a number that the run has counted past never changes which comes next. Only the list that I ask for
   can type a used one. That holds there even if the numbers look like dates. README.md gives the cases
   that still fall short, such as FN-045 at `Fee note:` after forgetting.
3. An answer that the program rejected never comes back as a suggestion, or changes one.
4. Nor does anything from a session that I abandoned, or a form that I quit. A number from any of them
   may be in use, so it can silence a suggestion, with the reason on request. It does nothing else.
5. What I type at a hidden prompt, such as a password, is never saved or shown.
6. What was learned in earlier months is never lost, whatever happens to this session. Only `--forget`
   removes any of it, and only that client's forms.
7. An Enter straight after a dropped Tab never reaches the billing program.
8. What's listed or copied as an invoice's comes from that very invoice, never from another, even in
   the same session.
9. Nothing rejected, abandoned, quit or hidden is listed or copied.
10. A name, address or email that only forgotten forms had is never suggested, completed, listed or
    given in a reason, until I enter it again.
11. After I forget a client, every other client's invoices are listed just as before, each with its
    own answers.
12. One client's answers are never filed under another, and forgetting a client never deletes another's
    invoice. README.md says which forms can't be told apart, and when the wrong prompt is taken for the
    client's.
13. A form that's refused or canceled is never listed or suggested from, and doesn't take an earlier,
    finished invoice with it, pause or no pause.

## Other rules that a user would notice
**What's learned**
- There's one history for all wrapped programs, so that starting one in another way can't hide its
  used numbers. A question is known by its prompt, less any [default], figure or name that she typed.
  A count of lines, items or rows, as in "Address (line 2)", is part of the question.
- An answer is rejected if its question comes again at once, unless the prompt asks for a list
  ("blank to finish"). It's also rejected if the first three lines of the reply complain, unless they
  go on to add a new client. One that begins with "Error:" rejects it whatever follows.
  src/wording/replies.stet has the words. A line that the program showed before her first key, such as a
  menu's, is never a complaint.
- If the program complains and goes back to an earlier question, all since that question is dropped.
  So is a form that it says was canceled, or that she answers "Is this correct?" to with no. Going on
  as it did in an earlier invoice of the session isn't going back.
- A reply's three lines are counted afresh after a pause, less those that complained or carried on.
- A form is also dropped if a menu or "Another?" follows "Error:", or her no at "Try again? (y/n)".
- A single key y or n counts as yes or no. Enter alone is no where both are offered, unless yes is
  shown as the default.
- If the program goes on with a form that was canceled, turned down or quit, or whose client it
  refused, the rest of that form is dropped too. So is a question about it, such as "Start over?".
- "Invalid fee. Try again? (y/n)" rejects the fee, and her reply is an answer of its own. But if she
  gave neither yes nor no at a yes-or-no prompt, "Try again (y/n):" is that same question again.
- Other words that only look like a refusal still drop an answer, to keep rule 3. So no at "Print it
  now?" drops the invoice.
- The answer that quits is only learned at a menu or at "Another?". Her reply to a yes-or-no prompt
  straight after it, such as "Are you sure?", is never learned, and a no doesn't bring the form back.
- Ctrl-D also abandons a session if the line may be empty. That's after an editing key such as Ctrl-H,
  or another Ctrl-D, unless the program does its own editing and shows some text there.
- A session that ends on a refusal loses the form that was under way. The wrapper says so if none of a
  session is learned.
- An answer that's hidden, masked or in invisible text, or is a single key with no Enter, isn't
  learned. A secret that the program shows as it's typed is an answer like any other, even in black on
  black. A line is masked if it isn't what she typed, and it begins with *, • or ●, or has no letter
  or digit but x.
- The client is the answer to a session's first question that mentions one. Enter alone there counts
  as the client in the square brackets, if she has given that client, in any case or spacing, in a
  form that was learned. No other default is learned, since "[1-3]" and "[optional]" look the same.
- Any visible answer with a number in it is saved as entered, even if it's rejected or abandoned.
  After a blank answer, so is any number in the prompt, which may be its default.

**What's suggested**
- Earlier invoices of the session in progress count, until she presses Ctrl-C. If the program carries
  on after that, forms that she then finishes may count and be listed until that session ends. They're
  never learned.
- A rule that has been wrong more often than right on the last 40 answers suggests nothing. A rule
  that goes by the client is forgiven one miss.
- A new client is only offered another's answer once new clients have been seen to share it. A blank
  client is advised as a new one, but repeating an answer for blanks doesn't show that it's shared.
  None of that holds where suggestions take another prompt for the client's.
- A sequence is learned from two numbers in a row. One of 1 or 2 characters needs three, unless the
  prompt asks for a number. It goes on from the latest new number that the run hasn't counted past,
  and doesn't restart at New Year until she does.
- Where a number is asked for, one still follows the one before it if only lower numbers came between
  (1041, 1038, 1042), or if it goes back to the run after a slip (1043, 1403, 1044). Two slips with
  the run between them (1403, 1044, 1404) don't make a run.
- Until one reading of 041/27 or 100-27 has risen, the likelier is a year after a slash, and else the
  last figure. 27-001 and 2027-001 are different series.
- An earlier year only goes on if it had two numbers in a row of its own, and a shared run only goes
  back to it after two more. A year that hadn't begun when it was typed, such as 2072, doesn't make
  the others earlier.
- A run is shared once two clients have had numbers from it. Before that, and in a client's own
  series, one number with other text changes nothing either. Two in a row from an outsider's own
  series don't move a shared run. A reminder between two in a row doesn't part them.
- While no run is shared, a client with just one number goes on from it, and a new client is offered
  none, if the client's own series has been right more often than the run.
- Where no number is asked for, a figure is counted on once that text around it has had a rise. A
  change of year alone (2026-099, 2027-001) is the same text for this.
- A run stops being one client's own once two numbers in a row with that text have gone to different
  clients. It's then learned from everyone's answers together, and offered to all. A client who has
  both kinds is offered the one that they last had a number from, and a client with a run gets no
  completions at that prompt.
- "No. of" and "# of" ask for a quantity too, but "Number of the invoice" doesn't. "Menu number" is a
  choice, and "Client ID", "House number" and "Phone number" are codes. A prompt that names an
  invoice, an order, a reference or the like, as "Customer order number" and "Client reference" do,
  is neither, so two in a row there make a sequence for good. src/wording/topics.stet has the words.
- "Reference date" and "Due (no weekends)" ask for a date, though each has a word for a number.
- A number of 3 characters or more is used once it's entered at any question, so a fee of 1043
  silences invoice 1043. A shorter one is used at its own question, and wherever the one before it had
  been used, unless it was given as a quantity, a menu choice or a fee. Numbers used without the
  wrapper are unknown.
- A number isn't used until Enter, even if Tab has typed it.
- Where no number is asked for, a run of just two answers, such as "Issue 41", "Issue 42", is
  forgotten after three reminders, since it looks like a fee that came round again. A third in a row
  makes it last.
- An old date, or an old answer to a question that asks for a number, is only repeated once she has
  repeated it herself, or as a reminder's copy, and is never completed. A date in a style that
  src/dates.stet can't write, such as "7th December", is held back like that, and no days or months
  are added to it. Its figures can still be counted on, as README.md says.
- The month after a client's own last goes before any other rule but a copy of another answer, unless
  it has been wrong too often, as for a card's expiry.
- 03/04/2027 is read day first, unless her latest telling date had the month first.

**Invoices and reminders**
- A form's client is its first answer to a question that mentions one, other than a number, an
  address, an email, a menu or a yes or no. A blank names nobody where the question plainly asks for
  a name, as "Client", "Bill to" and "New client name" do. At any other, such as "New client", it's a
  yes or no.
- A form that names no client is a reminder if just one invoice has its number, and an invoice if none
  has. A form with a blank number is neither.
- A form is new from when she names a client who has no invoices. Otherwise, prompts up to its number
  are advised from all forms, and so are menus and "Another?".
- A copy is weighed against an ordinary rule by how many of the last 40 reminders each got right. The
  rule is also credited with the one that it was learned from. Of two copies that tie, the same
  question wins, then one that this invoice has, and then the earlier. Of two rules for a date, the
  one that counts from today wins.
- A question that a reminder asks for the second time copies the invoice's second answer, and so on.
  A blank or a menu choice is never copied. Typing still completes earlier answers in a reminder,
  unless its copy is lacking or held back.
- If reminders and invoices take numbers from one run at some other prompt, both are offered its next.

**Forgetting a client**
- She's advised as if their forms had never been filled in, except where rule 2 or 11 says otherwise.
  What's kept for rule 2 can silence a suggestion, and never makes one.
- A form goes whole, with the menu choice that led to it and its "Another?". A session's first form
  includes anything that's asked just once before it, such as her own name.
- The count includes their forms that have no number.
- A reminder that names nobody, for a number that two clients had, stays nobody's when one of them is
  forgotten. It goes with the last of them.
- Giving `--forget` twice is a usage error.

**The terminal**
- In an empty list, Tab, → and Enter only close it. Ctrl-O in an open list starts it again from the
  top, and so does a change that another window makes to it.
- There's no list once she has moved the cursor within the line, or if the history can't be read.
  Ctrl-O then says why. At a hidden prompt, it goes to the program.
- A key that picks is early if it comes with the ↓ or ↑ that moves the mark.
- Keys that are typed ahead wait for the next prompt, for up to 0.6 s. While the program has shown no
  text, her first key waits for up to 5 s from when she pressed it, and nothing is suggested. Its
  first text starts the 0.6 s afresh. Ctrl-C never waits.
- After she moves the cursor within a line, nothing more is suggested for it.
- A Tab also counts as early if another window changes the suggestion as she presses it, or if Ctrl-C
  comes while it's waiting for one. The bell rings once, and not again for a dropped Enter.
- With no suggestion, Tab and → go to the program. Ctrl-T and F1 only do at a hidden prompt.
- A suggestion that's too long for the row is cut short with …, and Tab types all of it.
- The reason is drawn on the rows below the prompt, and wipes out anything that the program had there.
- Ctrl-Z suspends the wrapper, and the program goes on waiting.
- A history that can't be read stops the wrapper from starting. If it fails during a session,
  suggestions stop, the invoice can be finished, and there's a warning at the end.
