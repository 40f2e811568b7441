# Same Answers as Last Time

Runs a console billing program on a pseudo-terminal, to suggest its answers from earlier months.
