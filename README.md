# Same Answers as Last Time

Runs a console billing program on a pseudo-terminal, remembers what you type at its prompts, and
suggests each next answer in dim text. It learns that an address follows the client, that a number
rises by one and that a due date falls thirty days after issue.

## Running it
Build it with `stet release -o out/same-answers`, and put it in front of your billing command. It
needs Linux and a terminal. To try it on a stand-in program, with a history that you can throw away:

    XDG_DATA_HOME=/tmp/same-answers-demo out/same-answers python3 examples/billing.py

Enter two invoices with numbers in a row, and the third is mostly suggested:

    Client: Acme
    Address for Acme: 1 High St
    Invoice number: INV-0043
    Why: this number rises by one, and the last was INV-0042.

| Key | What it does |
|-|-|
| Tab or → | Types the dim suggestion for you. You can still change it, and Enter is yours to press |
| Ctrl-T or F1 | Says why it was suggested, or why nothing was |
| Enter | Sends just what's on the line, and never the dim text |
| Anything else | Goes to the program. Typing the start of an earlier answer suggests the rest |

A session is learned if the program exits with 0 and you didn't press Ctrl-C, or Ctrl-D on an empty
line. The history is a line of JSON for each record, in `~/.local/share/same-answers/history.jsonl`
(or under `$XDG_DATA_HOME`). Delete it to start afresh. The exit code is the program's, or 125 if the
wrapper failed, 126 if the program can't be run and 127 if it wasn't found.

## Rising numbers
At a prompt that asks for a number or a reference, two numbers in a row make a sequence for good. No
used number is offered or completed there again, and a reminder leaves the next one as it was.

Once a number has followed the one just before it, nothing at or below it in that series is offered
there again, and typing one changes nothing. So a reminder may be for an invoice from before you had
the wrapper. One number that's too high is taken as a slip when you go back to the run. A series with
other text around its count, such as a new year's, starts wherever you start it. But once you're
counting in 2027-001 and so on, 2026-090 is a reminder, even if the wrapper never saw that year.
**To count again from lower down, you need a new prefix.**

Quantities, menu choices, fees and client codes that go 1, 2, 3 by chance may still come round again.
A prompt that says "number of" asks for a quantity. There, and at any other prompt that doesn't ask
for a number, a run can be forgotten if it's only two answers long, or has answers of just one or two
characters, or if the prompt mentions the client.

At a prompt that doesn't ask for a number, a run that only one client has had, such as "Issue 41
cover", "Issue 42 cover", is offered to that client alone once other clients have had other answers.
Everyone else is advised as if it weren't there, and its used answers are offered to nobody. A figure
that has never risen, as in "4 spot drawings", isn't counted on.

## Which refusals are missed
A rejection is inferred from the conversation: the same question comes again at once, or the reply
has English words of complaint, which src/wording.stet lists. If the program goes on to another
prompt, goes back to an earlier one or exits with 0, the refused answer is learned as a good one when:
- the program says nothing, or refuses in other words or another language
- the complaint comes after the first three lines of words, or is only in the next prompt (though
  "invalid", "try again" and the like count there too)
- the reply also has words such as "warning", "anyway" or "adding", which make it a remark
- the complaint only comes after a later answer, and the program doesn't go back to the refused one.

At a prompt for a list ("blank to finish"), asking again isn't a refusal, so those are missed there
even if the question comes again.

A number that was rejected, or entered in an abandoned session, may be in use. It can silence a
suggestion, with the reason on request, and does nothing else.

## What's proved
- The part that handles keys only asks to send your own key, or the suggestion that it's told is on
  the screen when your key accepts it. No suggestion has a line break in it.
- Where a rising sequence was found for this client, nothing is suggested that the history has as
  used. Where none was, nothing is suggested that was set aside as another client's run. A number
  that's recorded as entered is used from then on, and saving it is attempted before your Enter is
  sent. Noticing a rising sequence, telling whose it is, and matching two spellings of a number are
  only tested.
- At a prompt that's taken to ask for a number or a reference, a sequence that has risen once counts
  as rising whatever numbers are added. Adding one that it has as seen or counted past doesn't move
  it. Reading the prompt, feeding in the history and keeping track of how far it has counted are
  only tested.
- A number that was entered but never learned can silence a suggestion, but can't change it into
  another.
- An answer isn't kept if the very same prompt follows it, unless that prompt asks for a list. Other
  ways of noticing a rejection are only tested.
- Once Ctrl-C has been passed on, the session gives no answers to learn.
- A line that's entered while the terminal hides lines isn't handed over to be saved.

## What's only tested
Everything else: which suggestion is best, reading prompts and answers from the screen, drawing,
the loop that joins the parts, other ways to abandon a session, and masked passwords. The history is
tested in simulations with kills, power cuts, a failing disk and several sessions at once. The
scripts in test/ drive the built program on real terminals, with and without readline, and with
twenty years of history, where a suggestion takes under 0.2 s.

## Where things are
| In src/ | What it has |
|-|-|
| main, relay, child | The command, the event loop and the pseudo-terminal |
| watcher, keys, screen, draft, hints | Who said what on the terminal, and the dim text |
| conversation, wording | Which answers the program accepted, and the English that tells |
| history, journal | What's remembered, and its file |
| advice, owners, sequences, rules, cues, methods, examples | What to suggest |
| dates, serials | Reading and writing dates and numbers |
