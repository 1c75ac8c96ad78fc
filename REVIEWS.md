# Reviews

## 2027-01-09, of 5d44b2c

One bug was found, and it's about speed. No wrong amount, wrong report or panic was seen.

### Bug: refusals take minutes when every loop needs one small contract

**Input.** Three firms and 20,001 contracts of 100 units. Every loop needs X, and C refuses at once.

    { echo id,seller,buyer,units,product; echo X,A,B,100,P
      seq 10000 | sed 's/.*/B&,B,C,100,P/'
      seq 10000 | sed 's/.*/C&,C,A,100,P/'; } > book.csv
    printf 'firm,contract,answer,after,valid_for\nC,,refuse,,\n*,,consent,,1m\n' > firms.csv
    tmp/main book.csv firms.csv -q

**Right answer.** A report within seconds, since no firm takes any time to answer. README.md says
that the time grows about as fast as the files and the proposals do for books of a few firms, and
that many contracts between the same firms, or a bank's many clients, cost no more than others.
With 1,000,000,000 units in X, the same book makes 50,000 proposals in 0.4 seconds.

**What it did.** It took 239 seconds for 49,999 proposals. Twice the book takes four or five times
as long: 1,001 contracts took 0.4 seconds, 2,001 took 1.4 and 4,001 took 7.
- Shuffled rows with units from 1 to 1,000, and 500 in X, are no better: 8,001 took 28 seconds.
- Nor are clients. With X and 20,000 clients, each of which buys 100 from B, sells 100 to A and
  refuses at once, it took 221 seconds. With the large X it took 0.2.

### For the owner to decide

Each of these was seen, and follows README.md and NOTES.md, but could hurt a user.

1. **Silent firms can use up the tries of willing ones.** X runs from A to B. Eight firms each buy
   100 from B and sell 100 to A: S1 to S7, which are silent, and then W. A, B and W consent at once,
   for 200ms, and `--wait` is 1s. Seven proposals expire waiting for a silent firm, and X runs out
   of tries, so the loop through W is never proposed. Should an expiry still count against a firm
   that consented, once the firm that it waited for turns out never to answer?
2. **A record that's replaced after the run's last write goes unnoticed.** One run had recorded a
   loop and was waiting for a silent firm. A second, on another book, was given the first's record
   as `--remaining`, and overwrote it. Both exited with 0 and no warning, and the first reported
   `Loops on record: 1 (1 new)`, though that loop was gone. Before a write, the same thing is
   noticed and exits with 3. Should the record be checked at the end too, or be safe from
   `--remaining` while it's in use?
3. **A record that has lost its end is accepted, and those loops are torn up again.** With zeros in
   place of all four agreed loops of the demo's book, the warning spoke of "an incomplete loop, which
   was never submitted", and four were proposed and recorded anew. Cut short between two loops, the
   record gave no warning. Should the warning say how much was dropped, and README.md name this?
4. **The record has no terms.** After `Brent` was changed to `WTI` all through the book, the record
   still fitted, and the report showed the reductions that were agreed for Brent as WTI's. That
   matters if an export reuses ids.
5. **Five refusals hide a loop that everyone wants.** X runs from A to B, and Y1 to Y6 back. B
   refuses just the loops with Y1 to Y5. X runs out of tries, and its loop with Y6 isn't proposed.
   The report does name X, and `--tries` raises the limit.

### What else was tried

- 11,000 generated books, each run twice with one record, against a separate checker of the amounts,
  untried loops, the retired list, the record and the remaining book. They had negative and the
  largest units, odd names, quotes, spaces, blank lines, CRLF and byte order marks, and firms that
  refused, were silent or let consents expire. Each record was then cut at a random byte and reused.
- Badly written units, the longest and shortest times, and answers due at, just before and just
  after the end of the wait.
- Outputs that name an input through links or standard input, devices and pipes as files, and the
  remaining book with the old record.
- A record that's removed, emptied or replaced before a write. On 100,000 contracts, a kill, Ctrl-C,
  SIGTERM and a renamed record, six times each. No loop that was shown as agreed was lost.
- 1,000,000 contracts with both options, two refusing firms and consents of 200ms. It took 18
  seconds, and none expired.

A power cut and running out of memory weren't tried.
