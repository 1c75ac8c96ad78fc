# Reviews

## 2027-01-09, of 5d44b2c

One bug was found, and it's about speed. No wrong amount, wrong report or panic was seen.

### Bug: refusals take minutes when every loop needs one small contract

**Input.** Three firms and 20,001 contracts of 100 units. Every loop needs X, and C refuses at once.

    { echo id,seller,buyer,units,product; echo X,A,B,100,P
      seq 10000 | sed 's/.*/B&,B,C,100,P/'
      seq 10000 | sed 's/.*/C&,C,A,100,P/'; } > book.csv
    printf 'firm,contract,answer,after,valid_for\nC,,refuse,,\n*,,consent,,1m\n' > firms.csv
    tmp/main book.csv firms.csv -q

**Right answer.** A report within seconds, since no firm takes any time to answer. README.md says
that the time grows about as fast as the files and the proposals do for books of a few firms, and
that many contracts between the same firms, or a bank's many clients, cost no more than others.
With 1,000,000,000 units in X, the same book makes 50,000 proposals in 0.4 seconds.

**What it did.** It took 239 seconds for 49,999 proposals. Twice the book takes four or five times
as long: 1,001 contracts took 0.4 seconds, 2,001 took 1.4 and 4,001 took 7.
- Shuffled rows with units from 1 to 1,000, and 500 in X, are no better: 8,001 took 28 seconds.
- Nor are clients. With X and 20,000 clients, each of which buys 100 from B, sells 100 to A and
  refuses at once, it took 221 seconds. With the large X it took 0.2.

### For the owner to decide

Each of these was seen, and follows README.md and NOTES.md, but could hurt a user.

1. **Silent firms can use up the tries of willing ones.** X runs from A to B. Eight firms each buy
   100 from B and sell 100 to A: S1 to S7, which are silent, and then W. A, B and W consent at once,
   for 200ms, and `--wait` is 1s. Seven proposals expire waiting for a silent firm, and X runs out
   of tries, so the loop through W is never proposed. Should an expiry still count against a firm
   that consented, once the firm that it waited for turns out never to answer?
2. **A record that's replaced after the run's last write goes unnoticed.** One run had recorded a
   loop and was waiting for a silent firm. A second, on another book, was given the first's record
   as `--remaining`, and overwrote it. Both exited with 0 and no warning, and the first reported
   `Loops on record: 1 (1 new)`, though that loop was gone. Before a write, the same thing is
   noticed and exits with 3. Should the record be checked at the end too, or be safe from
   `--remaining` while it's in use?
3. **A record that has lost its end is accepted, and those loops are torn up again.** With zeros in
   place of all four agreed loops of the demo's book, the warning spoke of "an incomplete loop, which
   was never submitted", and four were proposed and recorded anew. Cut short between two loops, the
   record gave no warning. Should the warning say how much was dropped, and README.md name this?
4. **The record has no terms.** After `Brent` was changed to `WTI` all through the book, the record
   still fitted, and the report showed the reductions that were agreed for Brent as WTI's. That
   matters if an export reuses ids.
5. **Five refusals hide a loop that everyone wants.** X runs from A to B, and Y1 to Y6 back. B
   refuses just the loops with Y1 to Y5. X runs out of tries, and its loop with Y6 isn't proposed.
   The report does name X, and `--tries` raises the limit.

### What else was tried

- 11,000 generated books, each run twice with one record, against a separate checker of the amounts,
  untried loops, the retired list, the record and the remaining book. They had negative and the
  largest units, odd names, quotes, spaces, blank lines, CRLF and byte order marks, and firms that
  refused, were silent or let consents expire. Each record was then cut at a random byte and reused.
- Badly written units, the longest and shortest times, and answers due at, just before and just
  after the end of the wait.
- Outputs that name an input through links or standard input, devices and pipes as files, and the
  remaining book with the old record.
- A record that's removed, emptied or replaced before a write. On 100,000 contracts, a kill, Ctrl-C,
  SIGTERM and a renamed record, six times each. No loop that was shown as agreed was lost.
- 1,000,000 contracts with both options, two refusing firms and consents of 200ms. It took 18
  seconds, and none expired.

A power cut and running out of memory weren't tried.

## 2027-01-09, of 3d59251

The code is the same as above, so that bug is still open. This review looked elsewhere, and found two
more about speed and a small one about memory. No wrong amount, wrong report or lost loop was seen.

### Bug 1: a bank's clients take minutes, though every firm consents at once

**Input.** A dealer has sold a block to a bank. 100,000 clients buy from the bank and sell back to
it, and 100,000 others buy from the bank and sell to the dealer.

    { echo id,seller,buyer,units,product; echo X,Dealer,Bank,1000000000,P
      seq 100000 | sed 's/.*/a&,Bank,R&,100,P\nb&,R&,Bank,60,P/'
      seq 100000 | sed 's/.*/c&,Bank,S&,100,P\nd&,S&,Dealer,100,P/'; } > book.csv
    printf 'firm,contract,answer,after,valid_for\n*,,consent,,1m\n' > firms.csv
    tmp/main book.csv firms.csv -q

**Right answer.** A report within seconds. README.md says that a bank's many clients cost no more
than others. With X as the last row, the same book gets the same reductions in 1.5 seconds.

**What it did.** It took 201 seconds. Twice the book takes four or five times as long: 50,001
contracts took 1.8 seconds, 100,001 took 9 and 200,001 took 45. Unlike the bug above, this needs no
refusal and no small contract.
- With X first and the other rows shuffled, it took 149 seconds.
- It isn't the only such shape. Of 200 drawn books of up to three banks and their clients, 12 took
  8 to 18 times as long when they were made four times as large. In some, the banks' rows came last.

### Bug 2: with a high `--tries`, the time grows with the square of the proposals

**Input.** Three firms and 3,000 contracts, and C refuses at once.

    { echo id,seller,buyer,units,product
      seq 1000 | sed 's/.*/a&,A,B,100,P\nb&,B,C,100,P\nc&,C,A,100,P/'; } > book.csv
    printf 'firm,contract,answer,after,valid_for\nC,,refuse,,\n*,,consent,,1m\n' > firms.csv
    tmp/main book.csv firms.csv --tries 1000 2> progress

**Right answer.** About ten seconds. README.md says that the time grows about as fast as the files
and the proposals do for books of a few firms, and `--tries` is the only way to get every loop tried.
With `seq 200000` and the default tries, as many proposals take 8.5 seconds.

**What it did.** It took 234 seconds for 1,000,000 proposals. `--tries 100` took 2.4 seconds, 200 took
8.6 and 400 took 30, though the proposals only doubled each time. And 5,000 random contracts among 50
firms, ten of which refuse, took 74 seconds for 384,952 proposals with `--tries 500`.

### Bug 3, small: running out of memory exits as a panic does

**Input.** The book of bug 2 with `seq 30000`, the script of bug 1, and a limit of 80 MB:

    STET_MEMORY=80M tmp/main book.csv firms.csv -q --record record.csv

**Right answer.** README.md says that the run "stops early with a report, or at worst exits with 102
and none". It doesn't list 101, which is the code for a panic.

**What it did.** It exited with 101, no report and 95 lines of stack traces, every time. Of 300 runs
on 100,000 contracts with limits from 60 to 260 MB, 113 exited with 101 and none with 102. All but one
of those ended before any loop was agreed. The other had no record, and had shown 67,406 as agreed.

### For the owner to decide

Each of these was seen, and follows README.md and NOTES.md, but could hurt a user.

1. **A firm that answers once and then goes quiet is waited for again and again.** X runs from A to B,
   with 20 contracts from B to C and 20 from C to A, all of 100 units. C consents to one loop of
   another product, and is otherwise silent. The run sat through 99 waits, one after another: 10
   seconds with `--wait 100ms`, which would be 8 minutes by default. The report doesn't name C.
   Should a firm be left out, or named, after several waits in a row?
2. **A book that's too large for memory stops making progress.** With 100,000 contracts, firms that
   answer in 2s and a limit of 700 MB, the run stopped early. Of three runs with one record, the first
   agreed 702 of some 72,000 loops, and the next two none. Should open requests have a limit?
3. **The report can be sent to a file that the run also writes.** `--remaining out > out` lost the
   report. `--record rec >> rec` added it to the record, which the next run refused. Both exited with
   0 and no warning. Should these be refused, as naming the book is?

### What else was tried

- Those 300 runs short of memory. None hung, no record lacked a loop that was shown as agreed, and
  every report's count of loops matched its record.
- Closed standard streams, a full standard error, `nohup` with a hang-up, Ctrl-C during a long
  search, and empty, repeated or dash-like options.
- Books as spreadsheets export them: blank columns and rows, a repeated header, line breaks in
  quotes, Latin-1, semicolons, bare CRs, invisible characters and a cut inside quotes. Each was read
  rightly or refused, and its record and remaining book could be used again.
- Consents of 200ms on 1,000,000 contracts: with 50,000 sets of terms, with a different delay for each
  firm, and with half of the firms refusing. Where no firm was silent, one proposal expired in nearly
  four million. On 100,000 contracts, a wait of 1ms, or one 5ms longer than the answers, made no firm
  late.
- Rings of 3 to 100 firms with up to 30,000 contracts on each side, with and without a refusing firm.
  None took over 4 seconds.

A power cut and a full disk weren't tried.
