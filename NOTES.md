# Notes

## Rules that must always hold

1. Every firm's net position for each set of terms stays exactly as it is in the book, in whole
   units, whatever record is accepted.
2. No loop goes to the registry without unexpired consent from every party to that exact proposal.
3. Open proposals together never reduce a contract below zero.
4. A refusal, an expired consent or silence frees the loop's contracts for other loops.
5. The run ends, and no loop is left untried unless it needs a firm that never answered or a
   contract that was set aside.
6. The report and the remaining book show just what was submitted. That's what the registry has, or
   the record if one is kept, and a run exits with 0 only if its record still holds every loop that
   it reports.
7. No firm that answered in time is listed as silent, unless the program was suspended for its whole
   wait.
8. Every proposal is for exactly the smallest free amount among its contracts, at the moment when
   it's made. A contract's free amount is its units in the book, less the loops that earlier runs
   recorded, and less every proposal for it that the earlier progress lines show as agreed or still
   open.
9. Short consents among willing firms don't expire because the program is busy with a large book or
   with the record. Huge webs of firms, and loops of thousands, are the exception.
10. However a run ends, even by a kill or a power cut, no loop shown as agreed is lost from the
    record, and none counts in part or twice. The remaining book never replaces a record.
11. Every exit with 2 comes before anyone is asked, prints no report and changes no file.
12. A row with negative units is proposed, recorded and reported exactly as if its firms were
    swapped and its units positive.
13. Waiting for a firm that never answers costs no tries except on that firm's own contracts. One
    firm pays for each proposal that fails, with a try of each of its two contracts in the loop:
    - For a refusal or silence, it's the firm that refused or was silent.
    - For an expiry, it's an awaited firm that has never answered. If there's none, it's a suspect:
      the firm whose consent expired, or one that was still awaited. The one that has been a suspect
      most often since it last completed a loop pays, and a tie spares the firm with the contract
      that the most failed proposals have needed.
    - If an awaited firm later comes to count as never having answered, the first to do so pays in
      the suspect's place. The suspect keeps the tries that it gets back, even if the silent firm
      then answers after all.

## Other rules

**Choosing loops**
- Contracts that have used the fewest tries, and then those earliest in the book, get the first
  choice of a loop, and short loops are preferred. But after failures, a contract prefers the loop
  that parts soonest from those that failed. The total reduction isn't always the largest possible.
- A large contract can be in several open proposals at once.
- A loop isn't held back for replies that haven't come. So if more is freed later, the same loop may
  be proposed again for that.
- A loop that failed isn't proposed again, even for another amount. One that was passed over for
  having nothing free may be proposed later.

**Answers**
- A consent is no good from the very moment that it expires, and the proposal is withdrawn then.
- An answer that's due just as the wait ends is too late.
- Consent to anything other than what was asked counts as a refusal.
- A firm has "never answered" if it let a whole wait pass and has answered nothing in the run. It's
  left out of new loops, unless it then answers another request. A firm that was never asked isn't
  listed.
- A request stays open for its whole wait even if its proposal has closed, so that a slow firm isn't
  called silent. The run ends when no request is open.

**Reading the files**
- Spaces of any kind around a cell are ignored, and so is the case of a column's name. Outside a
  cell's quotes, only plain spaces and tabs are allowed. Names, ids and terms are otherwise compared
  exactly, so `71.5` doesn't match `71.50`.
- The book is refused for a repeated id, a firm that trades with itself, a contract with no terms or
  a control character in a cell.
- Units are digits, which may have one plain `-` or `+` straight before them, and leading zeros.

**The record**
- A loop's `submitted` time is when its last consent was heard. It reaches the disk, and is shown as
  agreed, a little later, so other lines of progress may come first.
- The record is read like the other files, but its columns have to be in order, and a row needs a
  valid time. Times needn't rise.
- What's left of a cut-off loop has to fit the book as far as it goes, or the record is refused.
  Zero bytes at the end of the record, as a power cut can leave, count as cut off.
- A record that opens but can't be written, even at the start, is a failed write: the run exits
  with 3. Loops that were agreed but not recorded count among the open proposals that are dropped.
- If the disk won't even take back a failed write, any whole loops that it leaves count in the
  report, as they will in the next run, though they were never shown as agreed.
- The record is checked last of all, after the report is printed. One that was replaced by an exact
  copy counts as replaced, but one that was only touched doesn't.

**The remaining book**
- It keeps the book's line endings, quotes and spaces, except for spaces outside a cell's quotes.
- A negative row stays negative, with its firms as they were written. So `-60` reduced by 40 is
  `-20`.
- A file that can't be read might be a record, so `--remaining` leaves it, and the run exits with 3.

**Stopping**
- An exit with 3 outranks one for Ctrl-C or for running short of memory.
- A Ctrl-C that comes while the remaining book is saved waits for that and for the report.
