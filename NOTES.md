# Notes

## Open questions
- **Is a number "used" if it was typed in a session that was abandoned, or was rejected?** The spec
  says that those never shape suggestions, and that a used number is never suggested. The two
  collide, since the invoice may have been printed just before Ctrl-C, or rejected because it
  exists. Offering 1043 again risks a duplicate, and offering 1044 risks a gap. So nothing is offered
  at that prompt until she has chosen a number herself, and the reason says why. Such an answer can
  silence a number, but never supplies or changes a suggestion.
- **How does the billing program say no?** The spec names no program, so a rejection is recognized
  from the conversation: the question comes again, or the reply has English words of complaint.

## Rules that must always hold
1. Nothing reaches the billing program unless I typed it, or accepted it while it was on the screen.
2. I'm never offered a number from a rising sequence that I've already used, even after a crash or in
   a second window.
3. An answer that the program rejected never comes back as a suggestion, or changes one.
4. Nor does anything from a session that I abandoned.
5. What I type at a hidden prompt, such as a password, is never saved or shown.
6. What was learned in earlier months is never lost, whatever happens to this session.
