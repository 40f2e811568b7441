# Same Answers as Last Time

Same Answers saves you from retyping nearly the same details into a console billing program every
month. You run your billing program through it. It remembers what you type at each prompt, and suggests
the next answer in dim text. It learns that an address follows the client, that a number rises by one
and that a due date falls thirty days after issue. Nothing is sent until you accept it or type it.

## Try it
You need Linux, a terminal and Stet, and this example also needs Python 3. From the top of this project,
build the wrapper, and run the stand-in billing program with a history that you can throw away:

    stet release -o out/same-answers
    demo=$(mktemp -d)
    XDG_DATA_HOME=$demo out/same-answers python3 examples/billing.py

Enter three invoices, one column after another. Press Enter after each answer, and type over any dim
text in the first two.

| Prompt | First invoice | Second invoice | Third invoice |
|-|-|-|-|
| Client | `Acme` | `Bolt` | `A`, and then Tab for the rest of Acme |
| Address | `1 High St` | `7 Mill Lane` | Tab, for 1 High St |
| Invoice number | `INV-0041` | `INV-0042` | Ctrl-T, and then Tab for INV-0043 |
| Issue date | `2027-01-04` | `2027-01-11` | `2027-02-01` |
| Due date | `2027-02-03` | `2027-02-10` | Tab, for 2027-03-03 |
| Fee | `450` | `300` | Tab, for 450 |
| Another? | `y` | `y` | `n` |

Ctrl-T shows `Why: this number rises by one, and the last was INV-0042.` The third invoice comes out
like this:

    INVOICE INV-0043, 2027-02-01
    Acme, 1 High St
    450.00, due 2027-03-03

## Everyday use
Put `out/same-answers` in front of your own billing command and its arguments, and answer as usual.
This page calls the answers for one invoice or one reminder a *form*.

| Key | What it does |
|-|-|
| Tab or → | It types the dim suggestion for you, once that has appeared. You can still change it, and Enter is yours to press. |
| Ctrl-T or F1 | It says why the answer was suggested, or why nothing was. |
| Ctrl-O or F2 | It lists your invoices, at a prompt for a number or a reference. |
| Enter | It sends just what's on the line, and never the dim text. |
| Anything else | It goes to the program. If you type the start of an earlier answer, the rest is suggested. |

A session is learned if the program exits with 0 and you didn't press Ctrl-C, or Ctrl-D on an empty
line. Answers that the program is seen to reject are left out. Wait for a password's prompt before you
type it, or [it may be saved](#typing-ahead).

The history is in `~/.local/share/same-answers/history.jsonl`, or in
`$XDG_DATA_HOME/same-answers/history.jsonl` if you set that variable. Delete it to start afresh.

### Sending a reminder
At a prompt for an invoice's number, Ctrl-O lists your invoices. Once you've picked one, the rest of the
form is suggested from it. To see the list after the example above, run this, answer `2` and press
Ctrl-O:

    XDG_DATA_HOME=$demo out/same-answers python3 examples/billing.py --menu

The newest invoice is marked:

    Overdue invoice number:
    > INV-0043  Acme  2027-02-01  2027-03-03  450
      INV-0042  Bolt  2027-01-11  2027-02-10  300
      INV-0041  Acme  2027-01-04  2027-02-03  450

↓ and ↑ move the mark. Tab, → or Enter types the marked number, and another Enter sends it. Esc closes
the list, and Ctrl-C leaves the example. A prompt that only reminders have is learned from the first
one that you fill in.

### Forgetting a client
This deletes a client's invoices and reminders from the history, and **it can't be undone.** After the
example above, it prints `Forgot 1 form.`

    XDG_DATA_HOME=$demo out/same-answers --forget Bolt

Put quotes around a name with spaces. [Some of their details may stay.](#what-forgetting-leaves)

## What's proved, and what's only tested
Stet's prover checks the rules below for every input. Each group ends with the jobs that are only
tested, which means that they've been tried on some inputs. Which suggestion is best is only tested, and
so are reading the screen and drawing on it.

The proofs cover calls that return. Two gaps are shared by several of the rules below:
- **Where a form begins, and which answers are its client and its number, is only tested.** A form is
  taken to name the client that you gave at its first prompt that seems to ask for one. That can be
  [the wrong prompt](#finding-the-client).
- Forgetting a client rewrites the history. Only the rules under Forgetting say what survives that.

**What's sent**
- The program is sent only your own keys, your terminal's answers to its queries, a suggestion when
  your key accepts it, and the marked number when your key picks it. No other code can write to it.
  Neither of the last two has a line break in it.
- A suggestion or a marked number is only sent if it's the last one that was drawn, and was drawn at
  that prompt before the wrapper took in your key. At least some of a suggestion was in dim text.
- No key but Ctrl-O or F2 opens the list. While it's open there's no dim suggestion, and Enter saves
  no answer.
- When a Tab or a pick is dropped, Ctrl-C is the only key that's left waiting, and no Ctrl-C is lost.
- Only tests cover reading what you type and splitting it into keys, the bell and drawing the list.
  They also check that the dim text reads as the suggestion does, that your terminal shows what's
  written to it, that the Enter that's dropped is the very next key, however long it takes to come, and
  that an Enter in the list doesn't reach the program.

**Used numbers**
- At a prompt that's taken to ask for a number or a reference, two learned numbers in a row that are
  both new make a sequence, whatever comes before or after. No client is then offered a number that
  the history has as used, or one at or below those two in that series. Nothing is completed there.
  In a number such as 041/27, "at or below" goes by the figure that was being counted at the time.
- Once finished sessions show a sequence there, more sessions can't undo it. A number that it has
  already seen or counted past doesn't move it.
- At any prompt, where a rising sequence was found for this client, nothing is suggested that the
  history has as used. Where none was, nothing is suggested that was set aside as another client's
  run.
- When a number is read from your line, saving it is attempted before your Enter is sent. Once it's
  recorded, it's used at that question, and no later answer frees it.
- Before each key, the history is read again, and the advice is replaced if it has changed or can't
  be read.
- Only tests cover telling what a prompt asks for, finding the number in an answer or a default,
  matching two spellings, and at which other questions a number counts as used. The same goes for
  noticing that the history has changed, choosing the series, and offering the right next number, or
  any at all. At other prompts, it goes for all of noticing a sequence, keeping it and telling whose it
  is.

**Reminders**
- The invoice that a form follows has the form's number, and its client if it has named one.
- What's offered as a copy is one of the answers of the invoice that it's copied from.
- It's only tested that a copy comes from the invoice that the form follows, and that a used number
  isn't copied to a prompt other than the one where it rose. The same goes for which answer is copied,
  matching spellings, what the list has, the menu, and leaving reminders out for a new invoice.

**Forgetting**
- Every form that's taken to name the client is marked to go, and none that's taken to name another
  client is. That says nothing about a form that's taken to name nobody.
- It runs no program. It only writes to the history by replacing it whole, and not at all if it counts
  no form as theirs.
- Each used number that's judged to need keeping is in the rest of the history, or gets a checksum.
- If forgetting noted that numbers were rising at a prompt, none from that series is completed there,
  and no used one is suggested.
- It's only tested **that their details leave the disk, that other clients' forms stay on it, and that
  no used number is offered afterward.** That includes matching the name, which nameless forms go, and
  choosing and saving the numbers and runs to keep. Only tests cover the advice and the list afterward,
  and forgetting in a crash or while other windows save.

**Rejected answers**
- If the very same prompt follows an answer, and isn't for a list, or the next prompt says "try
  again" or the like and isn't yes-or-no, the conversation is just as it was before that answer, but
  for the prompt's new words. So any number of those leave no trace on what's learned. If it is
  yes-or-no, the answer still isn't kept.
- An answer is kept if it's judged to be accepted, and one that's judged otherwise is never added.
- A number that was entered but never learned can silence a suggestion, but can't change it into
  another.
- Only tests cover seeing the next prompt before your next key, judging the other refusals and your own
  "no", and how much is then dropped. The same goes for passing over a pause, which these rules leave
  out.

**Abandoned sessions**
- A session is only learned if the wrapper's second copy was seen to exit with 0, and that only passes
  on a 0 that it saw from the program.
- It isn't learned once Ctrl-C has been passed on, or Ctrl-D, unless your keys or the screen showed
  text on the line. No other key abandons it.
- When you're judged to have quit, nothing is kept from where the unfinished form is taken to begin.
- If the session ends in a form that has been given up, nothing is kept from where that form is taken to
  begin, even if you then quit. The answers before it are all kept.
- Only tests cover knowing those keys by their bytes, following what's on the line, stopping the program
  on a signal or a closed window, knowing the answer that quits, finding where a form begins, and
  dropping the rest of a form that the program goes on with.

**Passwords**
- A line isn't saved or learned if the terminal hid lines at any of its keys, or if its prompt made
  the text invisible. Nothing is suggested while either is so.
- Where the program reads the keys itself, nothing is saved but what it showed, apart from the client
  that a blank line stands for.
- Only tests cover reading the terminal's mode, knowing invisible text or a mask such as ****, and
  holding your keys while the program starts.

**The history**
- Only src/journal.stet changes it. A record is synced before it counts as saved, and reading it
  either fails or leaves no more than the last line unread.
- Only tests cover writing and reading each line, cutting off nothing but a torn one, and all that
  happens in a crash.

### How it's tested
Tests on generated inputs compare conversations with and without refusals, quit them at any prompt,
follow several clients through reminders, slips, credit notes, new years and months, and run the whole
program on keys with Tab, on default clients, on each way to give a number and on each way to end a
session. Other tests mix invoices and reminders across sessions, and bunch the list's keys in any way.
Advice after forgetting is compared with that from a history that never had the client. More tests
generate sessions in which any invoice goes wrong, with and without pauses, numbers with a month in
them, and part payments.

The history is tested in simulations with kills, power cuts, a failing disk and several sessions at
once. The scripts in test/ drive the built program on real terminals, with and without readline, with
background jobs, and with twenty years of history, where a suggestion or the list takes under 0.2 s,
and forgetting half of it takes 0.6 s if the invoices aren't itemized.

## Details and limits
The wrapper only sees what's on the terminal, so it has to guess what a prompt means. These sections
say how it guesses, and where that goes wrong.

### Typing ahead
Keys that you type ahead wait for the next prompt: for up to 5 s until the program has shown some
text, and after that for 0.6 s. Then they go, so that a program with no prompt still gets them. Such
an answer isn't learned under its question, and **a password that goes ahead of its prompt is echoed,
and may be saved.** One that's already in the history stays there until you delete its lines.

A Tab that comes before its suggestion accepts nothing. The bell rings, and it's dropped with the keys
waiting behind it, and then your next key if that's Enter. Ctrl-C always gets through. If there's no
suggestion, or the prompt takes over 0.6 s to come, Tab or → goes to the program, and so does your
Enter.

### Finding the client
The wrapper knows the client's prompt by the words "client", "customer", "company", "bill to" and
"recipient", and it takes the first that fits. That can be the wrong one:
- `Your company:` or `Message to client:` is taken for the client. So **`--forget` can report success
  and keep some of a client's forms.**
- A client who's asked for as `Name:` isn't seen as one, and can't be forgotten.
- Suggestions take `New client?` for the client, though lists and forgetting don't. So after y there,
  **a new client can be offered another's address.**
- A reminder that names no client can be offered another client's email.

Enter alone at `Client [Bolt]:` counts as Bolt if you've given Bolt before, and the brackets hold just
that name. Any other blank client is unknown. So if you never name a client, the address isn't offered
until you type its start. No other default is learned, though a number that you take counts as used.

### Rising numbers
A *series* is the numbers with the same text around their count, such as INV-. A *run* is a series
that's being counted on, through any change of year. A prompt has a *sequence* if its answers are seen
to rise.

At a prompt that asks for a number or a reference, two numbers in a row make a sequence for good. No
used number is offered or completed there again, and a reminder leaves the next one as it was.

Once a number has followed the one just before it, nothing at or below it in that series is offered
there again, and typing one changes nothing. So a reminder may be for an invoice from before you had
the wrapper. One number that's too high is taken as a slip when you go back to the run. A new year's
series starts wherever you start it. But once you're counting in 2027-001 and so on, 2026-090 is a
reminder, even if the wrapper never saw that year. **To count again from lower down, you need a new
prefix.** A forgotten client's numbers stay used, but the run no longer counts past them.

The count is the last figure that isn't 20xx, so a count that reaches 2000 beside another figure, as
in 27-2000, is misread. Any other figure from 20 to 39 is taken for a year, even if it's a client's
code. Where there are just two figures with / or - between, and the last could be such a year,
whichever first rises by one is the count: 041/27, 042/27 counts on its first, and 100-26, 100-27 on
its last.

A number with other text around its count, such as CN-001, leaves the run as it was. Moving to a new
series takes two in a row, with no new number from the run between them. So two credit notes in a row
move it too, until two invoices move it back. A client with two numbers from a series that no one else
has had, and none from the run, keeps theirs. Only one shared run is followed at each prompt, and a
client who has had a number from it, even by mistake, is offered that.

A number with a later year and month in it moves the run at once, so 2027-01-043 after 2026-12-042 is
followed by 2027-01-044. If its count starts again, nothing is offered until two in a row. The year
and the month have to be its only other figures, apart from a day after them. **With a month's name,
or no year, a new month still takes two in a row,** and until then you're offered the old month's next.

Where a number is asked for, 2027/01/03 is a number and not a date. If some other figure than the count
is rising, as in 01/01/2027 and 02/01/2027, you're offered neither a used number nor the next.

Quantities, menu choices, fees and client codes that go 1, 2, 3 by chance may still come round again.
A prompt that says "number of" asks for a quantity. There, and at any other prompt that doesn't ask
for a number, a run can be forgotten if it's only two answers long, or has answers of just one or two
characters, or if the prompt mentions the client.

Nothing is counted on at `House number:` or `Phone number:`. **At other prompts, two answers that are in
a row by chance are counted on.** So 12 High St and 13 High St at `Address:` lead to 14 High St, and
likewise at `Phone:` and `Fee:`. A date in a style that the wrapper can't write is counted on too, so
29 Sept 2026 and 30 Sept 2026 lead to 31 Sept 2026.

Where no number is asked for, a year and a figure from 1 to 12, as in 2026-12 or 12/26, is a month,
and each client is offered the month after their own last. So invoice numbers in that style are taken
for months at a prompt in another language, **and can be offered twice,** until you've given two that
aren't taken for months, such as 2026-13 or 2027-1.

At a prompt that doesn't ask for a number, a run that only one client has had, such as "Issue 41
cover", "Issue 42 cover", is offered to that client alone once other clients have had other answers.
Everyone else is advised as if it weren't there, and its used answers are offered to nobody. A figure
that has never risen, as in "4 spot drawings", isn't counted on.

A number is only used once you press Enter. So if you Tab the same number into two windows before
entering it in either, the second isn't warned.

### Invoices and reminders
A form's number is its answer at the first prompt for a number or a reference that says "invoice", or
else at the first such prompt. The first learned form with a number and a client is an invoice, and
later ones with both are its reminders.

The list has this form's client's invoices, or everyone's if you haven't named one. With text on the
line, it has just the numbers that begin with exactly that. A key that isn't one of the list's closes it
and acts as usual. A key that picks before its mark is on the screen is dropped as an early Tab is.

Once the program has accepted an invoice's number, the rest of the form follows that invoice, unless
you name another client. Each prompt is offered what your earlier reminders show: one of the invoice's
answers, or an ordinary rule such as today's date. Until a reminder has answered it, it's offered the
invoice's answer to the same question. After any other number or client, the form is advised as if no
reminder had been sent. Addresses and emails are always advised from all forms.

After a menu choice that has led to two reminders or more, and to more reminders than invoices, no new
number is offered.

These are guesses, with their limits:
- **Where a form begins.** That's after "Another?", or when the prompt for the client or the number
  comes round again, or one from before both. A second prompt for the client or an invoice number also
  begins one if it follows a menu, or has begun a form before. So does a second invoice number just
  before the client is asked again, and a single key at a menu once a form has its number. **Forms
  with none of those between them run together, and one's answers can be taken for the other's.** An
  older history doesn't show single keys. A form that's wrongly cut in two loses its later answers.
- **Menus.** A menu is a bare word such as "Choice" or "What next?". A choice that's a single key with
  no Enter isn't learned, so it never stops a new number from being offered. The history notes that
  menu as `after_menu`, and an earlier version of the wrapper won't start on a history that has one.
- **Spelling.** Numbers match if they differ only in case, punctuation, spaces or leading zeros, and
  clients if they differ only in case. A copy is learned the same way as a client is matched, so
  300.00 isn't seen as a copy of 300, nor is a date in another style.
- **The client.** Each form has to name its own. One that doesn't is only in everyone's list. Enter
  alone at `New client? [y/N]` is a no. But a question is saved without its `? [y/N]`, so at one that
  then reads as if it asked for a name, such as `Company`, Enter alone names nobody.
- **Part payments.** A sum that you've only chased on other invoices isn't offered where the prompt
  asks what's owed, by a word such as "owed" or "balance". Nor is it where a recent reminder had its
  invoice's question or answer, unless all reminders have had that sum, for two invoices or more. At
  any other prompt, a part payment can't be told from a late fee, and may be offered.
- **Older invoices.** The first reminder for an invoice that the wrapper never saw is taken for the
  invoice. That includes one whose number you took as a default, with Enter alone.
- **Rising numbers come first.** A job number or an "Issue 42 cover" from a rising sequence is listed
  but never copied, nor is any other answer with a figure from that prompt. Fees that went up by one
  can be held back like that too, even if a reminder made the rise. They're still copied to another
  prompt if they've jumped more often than risen.

### What forgetting leaves
`--forget` deletes every learned form whose [client](#finding-the-client) has that whole name, in any
case, and every reminder for their invoices. It runs no program and needs no terminal. It exits with 1
if no form is theirs, 2 for a usage error and 125 if the history can't be read or saved.

With the exceptions below, you're then advised as if you'd never filled in those forms. Other clients'
invoices are listed as before. A window that's open follows from its next key, but keeps and saves its
own session's forms. It only waits so long for the history, though. Forgetting among 4,800 itemized
invoices took 9 s, and an open window gave up: it made no more suggestions, and exited with 125.

The name, addresses and emails from those forms go from the disk, unless another form has the same
text. **What can't be tied to them may stay:**
- an address or any other answer with a figure in it that was rejected, quit or abandoned
- a form with the name spelled another way, an invoice that names nobody, or the later part of a form
  that was wrongly cut in two
- a reminder that names nobody, for as long as another client has an invoice with its number
- a prompt in another form that shows their details. One such as `Client (last: Bolt)` is blanked, but
  only if it always came straight after one of their forms, and wasn't in their first
- your backups, and the disk space that the old file had, which isn't wiped.

Keeping used numbers from being offered comes before advising you as if the forms had never been:
- Their invoice numbers stay in the history, with nothing to say whose they were. If one of them would
  be next, no number is offered until you've typed a later one.
- A used number with their details in it, such as BOLT-007, stays only as a 32-bit checksum. So does
  any other answer that could be counted on to, such as a job, a postcode, or 3 High St if you've also
  given 2 High St. That hides the text, but someone who guesses it could check their guess.
- A number with just a part of their name is kept as it is. So OAK-001 stays in plain text after Oak
  Press is forgotten.
- If answers were rising at one of their prompts, no old one from that series is repeated, completed
  or copied from there again, even if the rise was by chance. That leaves out prompts that read as
  fees, quantities, menus, clients or addresses.
- The words of a prompt can mislead there. `Fee note:` reads as a fee, so **a used FN-045 can be offered
  after forgetting.** `Days:` doesn't read as a quantity, so a usual 3 can be held back.

Their numbers do leave gaps in the run. If most steps now have a gap, no next number is offered until
you've typed enough in a row. An earlier version of the wrapper won't start on a history in which
forgetting had to keep a checksum, or to note where forms begin.

### Quitting halfway
Giving the answer that a prompt names for leaving drops the unfinished form, and keeps the ones
before it. That's the word before "to quit", "to exit", "to cancel" or "to abort", as in "q to quit"
or "q=quit", or one of those four words itself. Esc isn't seen, nor is a way out that only a banner
gives.

A form begins as under [Invoices and reminders](#invoices-and-reminders), going by this session alone.
So quitting at "Email it?" drops an invoice that has been printed. Nothing is dropped at "Another?", at
"Press Enter to exit", or at a menu whose prompt doesn't offer to cancel, print or save. A menu is
known by a bare word such as "Choice" or "What next?", so **if a prompt in the middle of a form reads
like that, quitting there keeps the form.**

A form that's cancelled, or that you turn down, goes in the same way, along with any more of it that
the program then asks for. So **no at "Is the address still correct?" leaves that invoice unlearned,**
and its number is only kept as used. A line with "cancelled" does the same, unless it has a figure and
begins with "last", "previous", "earlier" or "old". Between two forms, such a line drops the first,
unless it follows a yes at "Another?", or a menu that the session began with.

### Which refusals are missed
A rejection is inferred from the conversation: the same question comes again at once, or the reply
has English words of complaint, which src/wording/replies.stet lists. If the program goes on to another
prompt, goes back to an earlier one or exits with 0, the refused answer is learned as a good one when:
- the program says nothing, or refuses in other words or another language
- the complaint comes after the first three lines of words, or is only in the next prompt (though
  "invalid", "try again" and the like count there too)
- the reply also has words such as "warning", "anyway" or "adding", which make it a remark
- its only words of complaint are "must be made", "must be paid" or "payment is required"
- the only word of complaint is one that you gave as an answer, such as "Error"
- the complaint is, word for word, a line that the program showed before your first key
- the complaint only comes after a later answer, and the program doesn't go back to the refused one.

A line that begins with "Error:" is a refusal whatever follows it, even if you've answered "Error".

A pause such as "Press Enter to continue" is passed over, so the same forms are kept as without it. One
in other words, which src/wording/replies.stet doesn't list, is a question like any other, and **a form
that's refused just before it is kept.** So is one that's refused without "Error:" just before
"Another?", or a menu that hasn't come before. Only the refused answer is dropped then.

At a prompt for a list ("blank to finish"), asking again isn't a refusal, so those are missed there
even if the question comes again.

If the program asks for the correction in new words that aren't "try again" or the like, that's taken
for another question. The refused answer is dropped if there was a complaint, but the right one isn't
learned in its place.

A prompt is taken for yes-or-no if it shows y/n, or has a question that begins with "is", "do", "try"
or the like. At any other that says "invalid" or "try again", even a y is taken as the correction. A
question that begins with "is", "any" or the like, and says "incorrect", "wrong" or "mistakes", is a
check, where no keeps the form and yes turns it down. It has to be in the prompt itself.

A refusal can also be missed if the program takes over 0.6 s to give it, and you've typed on
meanwhile.

A number that was rejected, entered in an abandoned session or taken as a default with Enter may be in
use. It can silence a suggestion, with the reason on request, and does nothing else.

### Which lines can't be read
The wrapper may not know what you entered, **and so may offer that number again,** when:
- the program fills the line in for you to edit, or moves on without an Enter
- it edits the line itself, and prints something else while you're typing
- the line has wrapped, and you erase past the edge with an erase key that you've set to Ctrl-H.

### Background jobs
A job that the program leaves in the background runs on after it exits, and isn't waited for. For
that, a second copy of the wrapper stands where your shell would, as the program's parent. **Two kinds
of job may not finish:**
- One that uses the terminal after the wrapper has gone gets an error, and many programs stop at that.
  Send its output to a file.
- Jobs are ended along with a program that's killed, as by a Ctrl-C that it doesn't catch, by a signal
  to the wrapper or by closing the window.

### Exit codes and the history file
The exit code is the program's, or 125 if the wrapper failed, 126 if the program can't be run and 127
if it wasn't found.

The history has a line of JSON for each record. If the file is a link that leads out of its folder, the
wrapper exits with 125. If you run the wrapper inside itself, as an alias might, it learns each form
twice.

## Working on it
Check a change with `stet prove --thorough`, and then `stet test --thorough --scripts`.

| In src/ | What it has |
|-|-|
| main, relay, child, leader | The command, the event loop and the pseudo-terminal |
| watcher, keys, screen, ink, draft, hints, picker | Who said what on the terminal, the dim text and the list |
| conversation, conversation/, pauses, restarts | The verdict on each answer, and what a refusal drops |
| wording/ | The English of prompts, replies and her yes or no |
| history, journal | What's remembered, and its file |
| advice, proposals, evidence | What to offer, and which forms to learn it from |
| examples, rules, cues, methods | Which earlier answer predicts this one |
| sequences, books, owners, figures | Rising numbers. The top of sequences.stet defines their terms |
| clients | The two ways of finding the client |
| forms, ledger, reminders | Which forms are invoices, and what their reminders copy |
| forgetting, details, echoes, traces | The history without a client, and what's kept of their numbers |
| dates, date_sense, serials | Reading and writing dates and numbers, and the names of months and days |
| proofs/ | The longer proofs |

A module's tests are beside it. Those in src/advice/ try the advice for each kind of number, and those
in src/scenes/ run the whole program on a simulated machine. The scripts in test/ share test/harness.py.
