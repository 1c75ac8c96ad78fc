# Notes

## Open questions

- **Should there be a limit on open requests?** There's none, since no loop is held back for
  replies. So a large book with slow firms can run out of memory, and then the run stops early. With
  a limit it would finish, but loops would wait for earlier replies.
- **Should silence that a pause of the program caused count like any other?** It does, as an expiry
  does. If the whole process is suspended for longer than the wait, just as a request begins, a
  willing firm "didn't answer in time". That came about once in 100 such pauses of a busy run. If
  the firm answers nothing else, it's listed as silent, against rule 6.
- **Should the report name the loops that were lost to an expiry?** Only the progress lines do, so
  with `--quiet` a run that lost loops to a pause looks like one that had none to find.
- **Do books have tens of thousands of firms that trade with one another, or loops of thousands?**
  We assume not. Such books are slow, and a loop of 8,000 firms outlasts consents of 200ms, against
  rule 8. README.md has the figures.

## Rules that must always hold

1. My firm's net position for each set of terms stays exactly the same, in whole units.
2. No loop goes to the registry without unexpired consent from every party to that exact proposal.
3. Open proposals together never reduce a contract below zero.
4. A refusal, an expired consent or silence frees the loop's contracts for other loops.
5. The run ends, and no loop is left untried unless it needs a firm that never answered or a
   contract that was set aside.
6. The report matches the registry, and no firm that answered in time is listed as silent.
7. Every proposal is for exactly the smallest free amount among its contracts, at the moment when
   it's made. A contract's free amount is its units in the book, less every proposal for it that the
   earlier progress lines show as agreed or still open.
8. Short consents among willing firms don't expire because the program is busy with a large book.

## Other rules

- The firms are simulated, like the registry, from a file that says how each one answers.
- Terms match by their spelling. Every column of the book other than `id`, `seller`, `buyer` and
  `units` is a term, and all must be spelled the same.
- A contract is set aside once its own firms have held up five proposals for it (`--tries`), and the
  report says so. Loops that need it go untried, even if everyone would have agreed to them.
- A large contract can be in several open proposals at once.
- A loop isn't held back for replies that haven't come, and an open proposal's amount never changes.
  So if more is freed later, the same loop may be proposed again for that.
- A loop with nothing free isn't proposed, loses no try, and may be proposed later.
- Contracts that have been held up least, and then those earliest in the book, get the first choice
  of a loop, and short loops are preferred. But after failures, a contract prefers the loop that
  parts soonest from those that failed. The total reduction isn't always the largest possible.
- A loop that failed isn't proposed again, even for another amount.
- Replies are heard during a search, and between one loop and the next. A loop that was found is
  dropped if, by its turn, it has failed or needs a silent firm or a contract that was set aside.
- A consent is no good from the very moment that it expires, and the proposal is withdrawn then.
- An expiry that a pause of the program caused counts like any other.
- Consent to anything other than what was asked counts as a refusal.
- A refusal or silence uses one try of each of that firm's two contracts in the loop.
- An expiry does so for one firm, either the one whose consent expired or one that was still
  awaited: whichever has been a suspect in most expiries since it last completed a loop.
- A firm has "never answered" if it let a whole wait pass and has answered nothing in the run. It's
  left out of new loops, unless it then answers another request. A firm that was never asked isn't
  listed.
- An answer that's due just as the wait ends is too late.
- A request stays open for its whole wait even if its proposal has closed, so that a slow firm isn't
  called silent. The run ends when no request is open.
- Spaces of any kind around a cell are ignored, and so is the case of a column's name. Outside a
  cell's quotes, only plain spaces and tabs are allowed. Names, ids and terms are otherwise compared
  exactly, so `71.5` doesn't match `71.50`.
- The book is refused for a repeated id, a firm that trades with itself, a contract with no terms,
  units that aren't a positive 64-bit whole number, or a control character in a cell. The script is
  refused if it names a firm or a contract that isn't in the book.
