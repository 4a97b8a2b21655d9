# Notes

## Open questions
SPEC.md is a brief, so these were decided without the owner.

- **How big is a wobble?** It's measured from peak to trough, so noise of ±0.02 K is a wobble of 0.04 K. One of exactly the tolerance counts as a real move.
- **How opposite is opposite?** Exactly: +1 mA pairs only with -1 mA. The log holds the current that the source was set to, and a superconductor's resistance depends on the current.
- **Where does a warming curve "fall below" the threshold?** Every temperature curve is read from its warm end, so warming and cooling through one transition give the same answer.
- **And a magnet sweep, whose temperature is held?** It gives the field at which it falls below, read from the end with the stronger field, beside the temperature that was held.
- **Is a reading with no partner unused?** No. It still belongs to its sweep, which lists it as unpaired.

## Rules that must always hold
1. Every row that I logged is in exactly one sweep, or is listed as unused.
2. Two readings are only paired if their currents are opposite and they're in the same sweep, and no reading is used twice.
3. A temperature wobble smaller than my tolerance never starts a new sweep.
4. The new reader gives me the rows that the old one did. If it doesn't, I'm told, and I get no curves, unless I've turned the comparison off.
5. A steady stray voltage doesn't change my resistances.
6. The temperature that I'm given lies between two neighboring points, one at or above my threshold and one below it.
