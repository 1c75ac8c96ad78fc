# tearup

Finds loops of contracts that cancel out among several firms, proposes reducing every contract in a
loop by the same amount, and asks all the parties at once. A refusal, an expired consent or silence
frees the contracts for other loops, and agreed reductions go to a registry. It ends by listing the
contracts retired, those reduced and the firms that never answered.

The firms and the registry are simulated, in real time. Nothing is sent or saved.

## Running it

    stet build
    tmp/main demo/book.csv demo/firms.csv --wait 2s

Progress goes to standard error, and the report to standard output:

    #1 proposed: reduce T1, T2, T3 by 60 (Alder > Birch > Cedar > Alder)
    ...
    #1 withdrawn: Cedar refused
    #5 proposed: reduce T1, T4, T5 by 30 (Alder > Birch > Dogwood > Alder)
    #5 agreed, and submitted to the registry
    ...
    Contracts retired: 3
      id   seller   buyer  terms            before  after
      T5   Dogwood  Alder  Brent / 2027-06      70      0
    ...

| Option | Meaning |
|-|-|
| `--wait TIME` | How long a firm has to answer. The default is 5s. |
| `--tries N` | Set a contract aside once its own firms have held up N proposals. The default is 5. |
| `-q`, `--quiet` | Don't print progress. |

It exits with 0 whatever the firms answered, 2 for bad input and 3 if the report can't be written.
Ctrl-C drops the open proposals, and reports what had been submitted.

**The book** is CSV with the columns `id`, `seller`, `buyer` and `units`, and at least one more.
The other columns are the terms, and contracts match only if all of those are spelled the same.

**The firms' script** is CSV with these columns. A firm follows the first of its own rows that fits,
or else the first `*` row that fits. With neither, it's silent.

| Column | Meaning |
|-|-|
| `firm` | A firm's name, or `*` for any. |
| `contract` | If it's filled in, the row is only for loops that include this contract. |
| `answer` | `consent`, `refuse` or `silent`. |
| `after` | How long the answer takes, such as `400ms`. Blank means at once. |
| `valid_for` | How long a consent lasts from when it's given, such as `1m`. |

## How sure it is

**Proved**
- In the registry, every firm's net position for each set of terms is exactly what it was in the
  book, and no contract grows or goes below zero.
- A loop is submitted only if both sides of each of its contracts have consented to that exact
  proposal (its number, contracts and amount), and no consent has expired by a fresh reading of the
  clock. The desk counts only consents that it was handed. That a reply is credited to the firm
  that gave it is only tested.
- Open proposals together never hold more of a contract than is left, and withdrawing one frees
  exactly the units that it held.

**Checked on every proposal.** The search isn't proved. So before anyone is asked, the desk checks
that the loop is closed, has one set of terms and fits the free units, and it panics otherwise. The
proofs above rely on that check.

**Only tested**
- Reading the files, and that the report matches the registry.
- That refusals, expiries and silence withdraw the proposal, and who is listed as never answering.
- That the run ends, and that no loop is left untried unless it needs a firm that never answered or
  a contract that ran out of tries. Small books are compared with a search of every path.
- Whole runs under an independent auditor, with generated books and answers, and with lost, late
  and reordered replies.

A book of 100,000 contracts among 200 firms takes about 3 seconds beyond the waiting, and 200 MB.
