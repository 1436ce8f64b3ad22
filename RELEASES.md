# Keeping a user's release working
A user's `stet release` proves parts of this package again, for the user's own positions and rules, and without our proofs/found. So code can pass `stet prove` here and still block them. NOTES.md's rule 8 forbids that.

| If their program | Its release proves |
|-|-|
| Has no claim | Each `proved require` on a `pub` function or trait that it reaches |
| Has any claim at all | Each `proved require` and type's claim that it reaches, and all that those rest on |
| Relies on one of our claims | That claim too, and all that it rests on |
| Mustn't panic | That it can't fail any of our guards |

The prover can't follow some types, such as a list of floats as a position, or a rule that logs. The first two rows have to work even for those.

## 1. No `proved require` on anything `pub`
Use `internal`, even in a private module. That only reaches a module's own folder and those below, which is why the private_*.stet files are beside their callers and not in a folder.

test/no_claim.sh catches this.

## 2. No `proved require` in code that takes a user's rule or positions
Nor may such code call a function that has one. Put what it needs in the condition of its claims, as in `claim if rule.accepts(items) { … }`. Only a user who relies on that claim has to prove it. That's why the claims and invariants of `pool_range`, `push_pooled`, `merge` and `climb` have conditions.

test/any_types.sh catches this. test/starter.sh tries one table in Stet's own starter.

## 3. The search for a table never sees a position, or trusts a fit
The search is full of `proved require` lines, so it's walled off. Every table takes three steps:
1. `scorer_of` copies the points without their positions, so the search's proofs are the same in every program.
2. `grouping.best_grouping` tests the fit's blocks at run time, by `Scorer.accepts`. So does `group_above_zero`. A fit always passes, but relying on its claims would bring its proofs into the release.
3. `labeled` puts the positions back.

test/any_types.sh catches this too.

## 4. No panic deep inside pooling
`claim never panics` can't have a condition, and rule 2 forbids a `proved require`. So when a rule's `can_combine` is false, pooling fails with `CannotCombine`, which a claim with a condition can rule out. `isotonic.pool` and `peaks.pool` each catch it once, and panic in `rule_is_unsafe`. That has to be `inline` for a release to see that it's never called.

That the peaks never panic is our most delicate proof. It's lost, or takes five times as long, if the conditions of `push_pooled` and `merge` move into spec functions, or if their invariants and steps are combined.

test/no_panic.sh catches this for fits in one direction, and slow/every_table_claim.sh for peaks and tables.

## 5. No proof that only just succeeds
If `stet prove` saves a new file in proofs/found, users have to repeat that search. Add steps to shorten it, with a comment so that `stet prove --prune` keeps them.

test/table_claims.sh catches this for two tables, and slow/every_table_claim.sh for all six.

## The copies that stay
- Means and medians each have a `scorer_of` and a `labeled`, for rule 3. They hold just what differs between the two kinds of point.
- Each has its own public terms, such as `follows`, `is_labeled` and `is_best_table`, and each public function states its own claims. Users' claims name those terms and look inside them, so don't rename or merge them.
- So each also has a `best_score_is_least_error`, which carries the search's claim over to those terms.
