# tearup

Tears up contracts that offset one another around loops of firms. SPEC.md has the brief.
