# tearup

A bank holds many contracts that offset one another around loops of trading firms. Say that Alder
has sold oil to Birch, Birch to Cedar and Cedar back to Alder. Then all three contracts can be
reduced by the same amount, and no firm's net position changes.

tearup finds such loops in a list of contracts, which is called the *book*. It proposes a reduction
for each loop, and asks all of the loop's firms at once. If they all consent, the reduction is
submitted to a registry. If one refuses or stays silent, or a consent expires, the contracts are
freed for other loops. The run ends with a report of the contracts that were retired, those that
were reduced and the firms that never answered.

The firms and the registry are simulated, in real time, and a *script* says how each firm answers.
Nothing is sent, and nothing is saved unless you ask.

## An example

This book, demo/small/book.csv, has two loops, and both need T1:

    id,seller,buyer,units,product
    T1,Alder,Birch,100,Brent
    T2,Birch,Cedar,100,Brent
    T3,Cedar,Alder,100,Brent
    T4,Birch,Dogwood,60,Brent
    T5,Dogwood,Alder,80,Brent

In this script, demo/small/firms.csv, Cedar refuses after 400ms. Every other firm consents after
200ms, and its consent lasts for a minute:

    firm,contract,answer,after,valid_for
    Cedar,,refuse,400ms,
    *,,consent,200ms,1m

Build the program, and run it on those two files:

    stet build
    tmp/main demo/small/book.csv demo/small/firms.csv

It prints its progress to standard error. Cedar's refusal frees T1 for the loop through Dogwood:

    #1 proposed: reduce T1, T2, T3 by 100 (Alder > Birch > Cedar > Alder)
    #1 withdrawn: Cedar refused
    #2 proposed: reduce T1, T4, T5 by 60 (Alder > Birch > Dogwood > Alder)
    #2 agreed, and submitted to the registry

Then it prints its report to standard output:

    Contracts retired: 1
      id  seller  buyer    terms  before  after
      T4  Birch   Dogwood  Brent      60      0

    Contracts reduced: 2
      id  seller   buyer  terms  before  after
      T1  Alder    Birch  Brent     100     40
      T5  Dogwood  Alder  Brent      80     20

    Firms that never answered: 0

For a larger example, which also has an expired consent and a silent firm, run
`tmp/main demo/book.csv demo/firms.csv --wait 2s`.

## The book

The book is CSV with the columns `id`, `seller`, `buyer` and `units`, and at least one more. The
other columns are the *terms*, and contracts match only if all of those are spelled the same.

Units are whole numbers from -9223372036854775807 to 9223372036854775807, except for zero. A row
with negative units is a contract in the other direction, so here Birch sells 60 to Alder:

    id,seller,buyer,units,product
    T2,Alder,Birch,-60,Brent

The progress, the report and any record show each contract the way that it really runs, with no
minus sign.

## The script

The script is CSV with the columns below. A firm follows the first of its own rows that fits, or
else the first `*` row that fits. With neither, it's silent.

| Column | Meaning |
|-|-|
| `firm` | A firm's name, or `*` for any. |
| `contract` | If it's filled in, the row is only for loops that include this contract. |
| `answer` | `consent`, `refuse` or `silent`. |
| `after` | How long the answer takes, such as `400ms`. Blank means at once. |
| `valid_for` | How long a consent lasts from when it's given, such as `1m`. |

A script is refused if it names a contract or a firm that isn't in the book.

## Options

| Option | Meaning |
|-|-|
| `--wait TIME` | How long a firm has to answer. The default is 5s. |
| `--tries N` | Set a contract aside once its own firms have held up N proposals. The default is 5. |
| `--record FILE` | Keep every submitted loop in this file, and carry on from those that it has. |
| `--remaining FILE` | Write the book as it stands at the end, even after an early stop. |
| `-q`, `--quiet` | Don't print progress. |

When a proposal fails, the firm that held it up *pays* for it: each of that firm's two contracts in
the loop uses one *try*. A contract that's out of tries is left out of new loops, and the report
names it. NOTES.md says which firm pays when a consent expires.

Neither the record nor the remaining book can be the same file as the book, the script or the other.

### Keeping a record

The *record* lets a later run carry on from this one. It's CSV, and is created if it's missing. It
has a row for each contract of each loop, with the contract's units before and after that loop, and
the time in UTC:

    loop,id,seller,buyer,before,after,submitted
    1,T1,Alder,Birch,100,40,2027-01-09T14:03:59Z
    1,T2,Birch,Alder,60,0,2027-01-09T14:03:59Z

- A run starts from the book less the recorded loops, so give it the same book each time. That may
  have gained contracts, been reordered or have a contract written the other way round. Refusals,
  tries and silence aren't carried over.
- The report's retired and reduced contracts cover the whole record, and its other lists cover this
  run. It ends with a line such as `Loops on record: 3 (1 new)`.
- A loop is shown as agreed only once it's on disk. If a kill or a power cut leaves the last loop
  incomplete, it was never submitted, and the next run removes it with a warning.
- A record that doesn't fit the book, can't be opened or is being used by another run is refused.
- So is one with a gap in its middle, which a power cut can leave on some disks. That looks just
  like damage to agreed loops, so the message gives the line, and you have to mend it by hand.
- If a write fails, the run stops early, reports just the record's loops and exits with 3.
- If it's removed, replaced or changed during the run, the run says so and exits with 3. The report
  and the remaining book still have all the loops that were on record.

### Saving the remaining book

The *remaining book* is the book without its retired contracts, and with the new units of the
reduced ones. It's replaced whole or not at all. Use it as the next book with a new record or none,
since the old record's loops have been taken out of it already. It never replaces a file whose first
row is a record's header. That's refused, or if the file becomes a record during the run, it's left
as it is and the run exits with 3.

A script that names a contract or a firm that has left the book is refused, so remove those rows
before you use it with the remaining book. With `--record` and the first book, it works as it is.

## How a run ends

| Exit code | Meaning |
|-|-|
| 0 | The run finished, whatever the firms answered. |
| 1 | The run stopped early, as it does when it's short of memory. |
| 2 | The input was refused. No firm was asked, and no file was changed. |
| 3 | The report or a file couldn't be written, or the record was harmed. |

Ctrl-C also stops a run early. A run that stops early drops its open proposals, and reports what had
been submitted.

## How sure it is

A proof covers every input, and a test covers only the inputs that it tries. The proofs start from
the book as it was read. NOTES.md has the rules that all of these checks are for.

### Positions and amounts

It's proved that:
- Every firm's net position for each set of terms is exactly what it was in the book, whatever
  record is accepted. No contract grows or goes below zero.
- Open proposals together never hold more of a contract than is left.
- A proposal is for exactly the smallest free amount among its contracts when it's made, and that
  amount never changes.

### Consent, refusals and silence

It's proved that:
- A loop is agreed just when its last consent is heard. By then both sides of each of its contracts
  have consented to that exact proposal (its number, contracts and amount), and no consent has
  expired. A consent is credited only to the firm that was asked and gave it.
- Hearing a refusal, silence or consent to something else closes that proposal, frees exactly its
  units and leaves the others alone. A check for expiries does the same for every proposal that has
  an expired consent, and for no other.

It's only tested that every reply is heard, that the check for expiries is made on time, and that
the simulated firms follow their script. That a request reaches the right firm is trusted.

### Tries

It's proved that:
- A contract loses a try only when one of its own firms pays for a failed proposal that it was in.
- For an expiry, the firm that pays is the one whose consent expired or one that hadn't consented.
- If a proposal expires while waiting for a firm that's silent, a silent firm that hadn't consented
  pays. If it was waiting for a firm that falls silent later, the tries move then to the first such
  firm's contracts, and never move again.

It's only tested which firm pays for any other expiry, and that no other tries are given back.

### Finding loops

It's proved that:
- Each search is told of every contract whose free units have changed, or that has come into play or
  left it. Another search is due whenever units are freed.
- The loop of every proposal that fails is marked as failed for good, and the next search is told of
  it.
- A search starts from exactly the free units that it was last told of for each contract, and with
  every failed loop that it was ever told of.
- A loop that was found is passed over only if it has nothing free, is marked as failed, or needs a
  silent firm or a contract that's out of tries. It loses no try by that.

What a search then finds isn't proved. All of these are only tested:
- A search is made when it's due, its news is handed on unchanged, and each loop that it finds is
  considered.
- It keeps its graph of contracts, and each contract's list of failed loops, true to what it was
  told.
- No loop is marked as failed unless it has failed, and one that has isn't proposed again.
- No loop is left untried unless it needs a firm that never answered or a contract that ran out of
  tries. Small books are compared with a search of every path.
- The right loops are preferred. Series of searches on small books are compared with a plain search
  that lists every loop.

### Coming to an end

It's proved that:
- A search ends if its pauses to hear replies do, and so does dealing with each loop, reply or
  expiry. A panic counts as an end.
- A run makes at most as many proposals as the book has units and tries in all, and as many again
  for each firm that falls silent. That rules out endless proposals, but not a slow run.

It's only tested that the run never waits forever, and that its time grows about as fast as the
files and the proposals do. That's tried on books of a few firms, one of which may stand for a crowd
of clients. It's also tried on refusals around a few small contracts, on a bank with many clients
that lead nowhere, and with up to 400 tries.

### The report

It's proved that:
- The report has one row for each contract that was retired or reduced, with the right cells and
  under the right title and count, and no other row. With a record, it goes by the record's loops.
- It names just the firms that let a wait pass and never answered, and just the unretired contracts
  that are out of tries.
- The remaining book is made from the same units as the report.

It's only tested that the rows are lined up as text, when a wait counts as over, and that the report
says so if the run stopped early. So are the remaining book's text, that the progress shows each
proposal and its end in order, and that a run uses the options that were given and reports on the
same negotiation that it held.

### The record

It's proved that:
- The code that keeps the record shows a loop as agreed only after it has prepared that loop's rows,
  and a write to the record has since been synced to disk.
- A run succeeds only if a check of the record passed after the report and the remaining book were
  written.

An agreed loop is saved a little later, and its consents aren't checked again. The loops of earlier
runs are taken on trust. All of these are only tested:
- Only agreed loops are saved, each write holds their rows, and no other code shows a loop as
  agreed.
- The report's units match the record's file, and the last check notices harm to it.
- No agreed loop is lost. That's tried with a simulated kill, power cut or failing disk at each file
  operation, and on large books with a real kill, Ctrl-C and a limit on the file's size.
- The right records are refused, and the right ones count as cut off, for a cut at every byte.
- Two runs can't use one record, two paths to one file are noticed, and the remaining book never
  replaces a record.

### Reading the files

It's proved that:
- A row of the book that's accepted becomes a contract with its id, and its units without their
  sign. Its firms are swapped if the units are negative and not otherwise, so each firm has the
  position that the row gives it.
- A cell counts as units just if it's a whole number in the range, and not zero.
- If a file is refused, no firm has been asked, and there's no report or remaining book. A record
  that's refused for what it holds hasn't been cut or added to.

The rest of reading is only tested: splitting a file into cells, telling which column is which, that
no good row is refused or left out, and that a contract keeps its terms and its place. It's also
only tested that an exit with 2 changes no file in any other way, that writing rows the other way
round changes nothing in the progress, the report or the record, and that the remaining book reads
back as the same contracts.

### Checks as it runs

Before anyone is asked, each loop is checked to be closed and to have one set of terms. So is each
loop of a record, which must also leave no contract below zero. A firm that pays for a failed
proposal is checked to be a party to it, and a try that's given back is checked to have been used.
If one of these checks fails, the program panics, and the proofs above rely on that.

### Tests of whole runs

An independent auditor watches whole runs with generated books and answers, slow searches, early
stops, lost requests, and lost, late and reordered replies. It counts tries and free units itself,
checks each proposal's amount and why it closed (and when, if no reply is lost or late), and writes
out the report that it expects. On large books, every amount is checked against the progress.

## Speed, and short consents

A book of 100,000 contracts among 200 firms that answer in 20ms takes about 2 seconds beyond the
waiting, and 140 MB. Open requests have no limit and each takes memory, so if they answer in 2s it
needs 1.3 GB. If memory runs out, the run stops early with a report, or at worst exits with 101 or
102 and none.

Recording that book adds about half a second and 40 MB, and makes a file of 15 MB. Carrying on from
it takes half a second and 200 MB. A slow disk holds back the lines for agreed loops, but not the
replies: no consent of 200ms expired when each sync took 3 seconds.

With instant answers, these take about twice as long for twice the proposals, in any order of rows:

| Book | Proposals | Seconds |
|-|-:|-:|
| Refusals around one small contract, among 20,001 | 50,000 | 1 |
| A dealer's block, and a bank with 200,000 clients | 200,000 | 3 |
| 3,000 contracts among three firms, one of which refuses, with `--tries 1000` | 1,000,000 | 12 |

These shapes stay slow, and twice the size takes three or four times as long:
- Very many firms that trade with one another under one set of terms. 100,000 contracts among 20,000
  such firms take 20 to 50 seconds.
- Clients that each buy from one bank and sell to another, in both directions. 20,000 take a second.
- Refusals around a small contract, if its loops go through a crowd of clients and then at least one
  more firm. 10,000 clients take 10 seconds. Likewise if many earlier contracts are only on loops
  that have failed, if there are dozens of small contracts, or several and a block that every loop
  needs, or if there are hundreds of tries as well.
- Thousands of failed loops through each of many contracts. With 300 contracts among three firms,
  `--tries 2000` takes 6 seconds and `--tries 4000` takes 25.
- Very long loops. One of 8,000 firms takes up to 1 GB and a second.

Such webs, and loops of thousands, may be slow enough to outlast short consents.

A consent runs out even while the program is busy, so replies are heard during a search and between
loops. With consents good for 200ms, no proposal among willing firms expired in the first book
above, or in one of 1,000,000 contracts. That's measured and not proved, and test/large.py allows
one in twenty for a busy machine. If the program is paused for longer than a consent lasts, as when
nobody reads its progress, the loop is withdrawn and a firm pays as for any other expiry. While
nobody reads it, Ctrl-C has to wait too. Likewise, suspending the program for longer than the wait
can make a willing firm count as silent. Only the progress names the loops that were lost to an
expiry.

## Limits

- **Refusals can hide a loop that everyone wants.** If five loops through a contract are refused by
  one of its own firms, a sixth isn't proposed. The report names the contract, and `--tries` raises
  the limit.
- **A firm that answers once and then goes quiet is waited for again and again,** until its
  contracts are out of tries. The report doesn't name it.
- **A record that has lost its end between runs is accepted,** and those loops are torn up again. If
  it was cut between two loops there's no warning, and otherwise the warning speaks of one
  incomplete loop, however many are gone.
- **The record has no terms.** It still fits if a later book has other terms under the same ids, and
  the report then shows its loops with the new terms.
- **A book that's too large for memory may make no progress,** even over many runs with a record,
  since open requests have no limit.
- **Sending the report to a file that the run also writes isn't refused.** `--remaining out > out`
  loses the report, and exits with 0. `--record rec >> rec` spoils the record, and exits with 3 as
  for any other change to it.
