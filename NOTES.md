# Notes

## Open questions about the spec
- **What does a confirmation that's no protection do to a score?** It adds nothing. Once the
  person has slipped, a doubled press that goes toward a confirmation's yes is listed at a cost of
  0, even if their file gives no doubled presses. The other reading, that it costs what any doubled
  press does, would let that confirmation make an accident look harder.
- **Can a doubled press answer `y y`?** Taken as yes, so that's reported as no protection too. An
  accident still has to account for the first `y`.
- **Is a neighboring press made in place of the intended one, or as well?** In place of it.
  Pressing two keys with one finger isn't looked for.

## Rules that must always hold
1. The slips listed for an accident turn exactly what I meant to press into presses that run a
   harmful command more often than I meant to.
2. The costs of an accident's slips add up to its score.
3. A confirmation never counts as protection if a doubled press can answer it.
4. No accident is missed or made to look harder than it is, and the easiest come first.
5. A suggested key never clashes with another, and never makes an accident too easy, or easier if
   it's too easy already.
6. A mistake in my file is pointed out, and never passes for an all-clear.
