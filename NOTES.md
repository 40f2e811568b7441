# Notes

## Rules that must always hold
1. Nothing reaches the billing program unless I typed it, or accepted it while it was on the screen.
2. I'm never offered a number from a rising sequence that I've already used, even after a crash, in a
   second window, under an earlier version or for a client that I've forgotten. At a prompt that asks
   for a number or a reference, a sequence stays learned however many reminders I send. A reminder for
   a number that the run has counted past never changes which comes next. Only the list that I ask for
   can type a used one. That holds there even if the numbers look like dates. README.md gives the cases
   that still fall short, such as FN-045 at `Fee note:` after forgetting.
3. Nothing that the program rejected, and nothing from a session that I abandoned or a form that was
   quit, refused or canceled, is ever suggested, listed or copied, or changes a suggestion. A number
   from any of them may be in use, so it can silence one, with the reason on request.
4. A form that's dropped doesn't take an earlier, finished invoice with it, pause or no pause.
5. What I type at a hidden prompt, such as a password, is never saved, shown, listed or copied.
6. What was learned in earlier months is never lost, whatever happens to this session. Only `--forget`
   removes any of it, and only that client's forms. Every other client's invoices are then listed just
   as before, each with its own answers.
7. An Enter straight after a dropped Tab never reaches the billing program.
8. What's listed or copied as an invoice's comes from that very invoice, even in a session with
   several, and one client's answers are never filed under another. README.md says which forms can't be
   told apart, and when the wrong prompt is taken for the client's.
9. A name, address or email that only forgotten forms had is never suggested, completed, listed or
   given in a reason, until I enter it again. README.md says which of a client's forms can be missed.

## Other rules that a user would notice
**The client**
- The client is found in two ways. Suggestions go by the answer to a session's first question that
  mentions one. Lists, reminders and forgetting go by a form's first answer to such a question, other
  than a number, an address, an email, a menu or a yes or no. So they disagree at "New client?".
- In a form, a blank names nobody where the question plainly asks for a name, as "Client", "Bill to" and
  "New client name" do. At any other, it's a yes or no.
- A client in square brackets counts as given before if a learned form had it, in any case or spacing.
- A new client is only offered another's answer once new clients have been seen to share it. A blank
  client is advised as a new one, but repeating an answer for blanks doesn't show that it's shared.
  None of that holds where suggestions take another prompt for the client's.

**What's learned**
- There's one history for all wrapped programs, so that starting one in another way can't hide its
  used numbers. A question is known by its prompt, less any [default], figure or name that she typed.
  A count of lines, items or rows, as in "Address (line 2)", is part of the question.
- If the program complains and goes back to an earlier question, all since that question is dropped.
  Going on as it did in an earlier invoice of the session isn't going back.
- A form is dropped if a menu or "Another?" follows "Error:", or her no at "Try again? (y/n)". So is one
  whose client is refused as the program goes on, and one that's under way when the session ends on a
  refusal. A question about a dropped form, such as "Start over?", goes with it.
- The wrapper says so if none of a session is learned.
- A reply's three lines are counted afresh after a pause, less those that complained or carried on.
- A single key y or n counts as yes or no. Enter alone is no where both are offered, unless yes is
  shown as the default.
- "Invalid fee. Try again? (y/n)" rejects the fee, and her reply is an answer of its own. But if she
  gave neither yes nor no at a yes-or-no prompt, "Try again (y/n):" is that same question again.
- Other words that only look like a refusal still drop an answer, to keep rule 3. So no at "Print it
  now?" drops the invoice.
- The answer that quits is only learned at a menu or at "Another?". Her reply to a yes-or-no prompt
  straight after it, such as "Are you sure?", is never learned, and a no doesn't bring the form back.
- Ctrl-D also abandons a session if the line may be empty. That's after an editing key such as Ctrl-H,
  or another Ctrl-D, unless the program does its own editing and shows some text there.
- An answer that's masked, or is a single key with no Enter, isn't learned. A secret that the program
  shows as it's typed is an answer like any other, even in black on black. A line is masked if it isn't
  what she typed, and it begins with *, • or ●, or has no letter or digit but x.
- Any visible answer with a number in it is saved as entered, even if it's rejected or abandoned.
  After a blank answer, so is any number in the prompt, which may be its default.

**What's suggested**
- Earlier invoices of the session in progress count, until she presses Ctrl-C. If the program carries
  on after that, forms that she then finishes may count and be listed until that session ends. They're
  never learned.
- A rule that has been wrong more often than right on the last 40 answers suggests nothing. A rule
  that goes by the client is forgiven one miss.
- An old date, or an old answer to a question that asks for a number, is only repeated once she has
  repeated it herself, or as a reminder's copy, and is never completed. A date in a style that
  src/dates.stet can't write, such as "7th December", is held back like that, and no days or months
  are added to it. Its figures can still be counted on, as README.md says.
- The month after a client's own last goes before any other rule but a copy of another answer, unless
  it has been wrong too often, as for a card's expiry.
- 03/04/2027 is read day first, unless her latest telling date had the month first.

**Rising numbers**
- A sequence of numbers with 1 or 2 characters needs three in a row, unless the prompt asks for a
  number. Any other needs two. It goes on from the latest new number that the run hasn't counted past,
  and doesn't restart at New Year until she does.
- Where no number is asked for, a run of just two answers, such as "Issue 41", "Issue 42", is
  forgotten after three reminders, and a third in a row makes it last. A change of year alone
  (2026-099, 2027-001) needs no new rise there.
- Where a number is asked for, one still follows the one before it if only lower numbers came between
  (1041, 1038, 1042), or if it goes back to the run after a slip (1043, 1403, 1044). Two slips with
  the run between them (1403, 1044, 1404) don't make a run.
- Until one reading of 041/27 or 100-27 has risen, the likelier is a year after a slash, and else the
  last figure. 27-001 and 2027-001 are different series.
- An earlier year only goes on if it had two numbers in a row of its own, and a shared run only goes
  back to it after two more. A year that hadn't begun when it was typed, such as 2072, doesn't make
  the others earlier.
- A run is shared once two clients have had numbers from it. Before that, and in a client's own
  series, one number with other text changes nothing either. Two in a row from an outsider's own
  series don't move a shared run. A reminder between two in a row doesn't part them.
- While no run is shared, a client with just one number goes on from it, and a new client is offered
  none, if the client's own series has been right more often than the run.
- A run stops being one client's own once two numbers in a row with that text have gone to different
  clients. It's then learned from everyone's answers together, and offered to all. A client who has
  both kinds is offered the one that they last had a number from, and a client with a run gets no
  completions at that prompt.
- "No. of" and "# of" ask for a quantity, but "Number of the invoice" doesn't. "Menu number" is a
  choice, and "Client ID", "House number" and "Phone number" are codes. A prompt that names an
  invoice, an order, a reference or the like, as "Customer order number" and "Client reference" do,
  is neither, so two in a row there make a sequence for good. "Reference date" and "Due (no weekends)"
  ask for a date. src/wording/topics.stet has the words.
- A number of 3 characters or more is used once it's entered at any question, so a fee of 1043
  silences invoice 1043. A shorter one is used at its own question, and wherever the one before it had
  been used, unless it was given as a quantity, a menu choice or a fee. Numbers used without the
  wrapper are unknown.

**Invoices and reminders**
- A form that names no client is a reminder if just one invoice has its number, and an invoice if none
  has. A form with a blank number is neither.
- A form is new from when she names a client who has no invoices. Otherwise, prompts up to its number
  are advised from all forms, and so are menus and "Another?".
- A copy is weighed against an ordinary rule by how many of the last 40 reminders each got right. The
  rule is also credited with the one that it was learned from. Of two copies that tie, the same
  question wins, then one that this invoice has, and then the earlier. Of two rules for a date, the
  one that counts from today wins.
- A question that a reminder asks for the second time copies the invoice's second answer, and so on.
  A blank or a menu choice is never copied. Typing still completes earlier answers in a reminder,
  unless its copy is lacking or held back.
- If reminders and invoices take numbers from one run at some other prompt, both are offered its next.

**Forgetting a client**
- What's kept of a forgotten client's numbers can silence a suggestion, and never makes one.
- A form goes whole, with the menu choice that led to it and its "Another?". A session's first form
  includes anything that's asked just once before it, such as her own name.
- The count includes their forms that have no number.
- A reminder that names nobody, for a number that two clients had, doesn't become the other's when one
  of them is forgotten.
- Giving `--forget` twice is a usage error.

**The terminal**
- In an empty list, Tab, → and Enter only close it. Ctrl-O in an open list starts it again from the
  top, and so does a change that another window makes to it.
- After she moves the cursor within a line, there's no suggestion or list for it. Nor is there a list
  if the history can't be read. Ctrl-O then says why.
- A key that picks is early if it comes with the ↓ or ↑ that moves the mark.
- The 5 s wait for a program that has shown no text runs from her first key, and nothing is suggested
  during it. The program's first text starts the 0.6 s afresh. Ctrl-C never waits.
- A Tab also counts as early if another window changes the suggestion as she presses it, or if Ctrl-C
  comes while it's waiting for one. The bell rings once, and not again for a dropped Enter.
- At a hidden prompt, Ctrl-T, Ctrl-O, F1 and F2 go to the program. Ctrl-T and F1 never do elsewhere.
- A suggestion that's too long for the row is cut short with …, and Tab types all of it.
- The reason is drawn on the rows below the prompt, and wipes out anything that the program had there.
- Ctrl-Z suspends the wrapper, and the program goes on waiting.
- A history that can't be read stops the wrapper from starting. If it fails during a session,
  suggestions stop, the invoice can be finished, and there's a warning at the end.
