# Notes

## Open questions

- **How are firms reached?** The spec names no protocol, so the firms are simulated, like the
  registry, from a file that says how each one answers. A real channel would replace that provider
  of the `Firms` port.
- **When should the unit stop asking?** A loop that failed is never proposed again, but a book can
  hold astronomically many other loops through a firm that always refuses. So a contract is set
  aside once its own firms have held up five proposals for it (`--tries`), and the report says so.
- **What are "matching terms"?** Every column of the book other than `id`, `seller`, `buyer` and
  `units` is a term, and all must be spelled the same. A column that we don't understand can then
  only prevent a loop, and never join two contracts that differ.

## Rules that must always hold

1. My firm's net position for each set of terms stays exactly the same, in whole units.
2. No loop goes to the registry without unexpired consent from every party to that exact proposal.
3. Open proposals together never reduce a contract below zero.
4. A refusal, an expired consent or silence frees the loop's contracts for other loops.
5. The run ends, and no loop is left untried unless it needs a firm that never answered or a
   contract that was set aside.
6. The report matches the registry, and no firm that answered in time is listed as silent.
