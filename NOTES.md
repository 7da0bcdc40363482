# Notes

## Open questions about the spec
None.

## What must always hold
1. No procedure is approved, or left unflagged by a recheck, unless each method is of its point's kind and ranks at or above every rule that matches that point. Nor is one with a point whose energy is unknown or mixed. Each shortfall and each unsuited step is named. Methods of different kinds are never ranked against each other, so a method of the wrong kind is never also a shortfall.
2. If a rule can't be decided for a point because an attribute is missing, the procedure isn't approved, and the point and the rule are named.
3. Changing a rule saves a new version, and never alters an earlier version or a judgement, which always reads back as it first did. An approval cites the versions that it was judged by, covers only the steps that were judged, and can't be brought back once an edit, a flag or a return has followed it.
4. A saved rule names only attributes that points have. A condition that could once be saved stays readable, with the same meaning, whatever the lists become.
5. Only safety leads change rules, points and the lists, and only planners submit.
6. Previews and a point's methods agree with a submission at that moment. A preview shows just the points that it would find the rule to match, and a method is `allowed` exactly when a procedure of just that step would be approved.
7. An approved procedure that no longer complies is flagged by the next morning. So whatever a submission can judge, the recheck can too.
8. A submission never answers "approved" unless the procedure is approved at that moment, even if it repeats an `idempotency-key`.
9. A character that doesn't show, or the kind or width of a space, never changes which rules match a point.
10. Every medium and area that a point has is on its list, and neither a rename nor a removal leaves a rule in force comparing with the old name, even when requests race. A rename happens whole or not at all, and one that's refused changes nothing.
11. A rename never changes a rule's answer for any point, so approved procedures stay approved.
12. An approved procedure never shows a tag that differs from the approved one by more than case, hidden characters, or the kind or width of a gap, even when a submission races the change. If an earlier build let the tag change, it shows the approved one.
13. A point is only ever saved over its latest version, and each save adds one. Every point can be saved just as it reads, whichever build wrote it.
14. A rule of the kind `any` never quietly stops protecting an electrical point. It's undecided for one unless its condition is false, and stays so until a lead saves it with a `kind`.
15. There's always an admin who isn't disabled, even when two remove each other at once. Nobody disables or demotes themselves.

## Other rules
- Any method of a point's kind is approved if no rule matches the point or is undecided for it, unless its energy is mixed. A rule whose condition is `true` sets a floor for the points of its own kind.
- A rule is saved even if its condition only suits the other kind, as `energy = "electrical"` does with `double_block`. It then covers no points, as its preview shows.
- A point that isn't electrical needs no voltage. So a motor valve is only `mixed_energy` if its voltage was entered, and leaving that out of an edit clears the reason just as 0 V does.
- An electrical point isn't mixed for having a pressure or a medium, as switchgear that's filled with oil or gas does. No `valve` rule reaches it.
- A point with mixed energy is of the kind `valve`, so a valve's method that's too weak for it is a shortfall as well as `mixed_energy`.
- A saved condition that can't be read is undecided for every point of either kind, and is logged. It adds nothing to `missing`, apart from `energy` if the point has none. Until a lead changes or retires that rule, submissions are returned, and the recheck flags every open procedure.
- A comparison on a missing attribute is undecided, but the rest of a condition may settle it. `energy = "hydraulic" and pressure_psi > 3000` doesn't match a thermal point that has no pressure, but `pressure_psi > 3000` alone is undecided for it.
- An undecided rule holds up a procedure even if the chosen method would satisfy it.
- A condition can't test for null, since that would let a point through for lacking an attribute.
- A medium or an area is saved in lower case, without the space around it or any character that doesn't show, and with one ordinary space for each gap. A condition's texts are read in the same way, except that a pattern keeps its outer spaces.
- Patterns and previews aren't checked against the lists, so a misspelled pattern just covers no points, as its preview shows. Nor does a pattern keep a name from being removed.
- A rule that has an unlisted medium or area, as an earlier build's may, keeps its meaning.
- A rename's version of a rule keeps its name, its method and its kind, even if that's `any`. It's saved even if the rule has other names that are no longer listed.
- Whether a rename changes an answer goes by the condition alone, so a point of the other kind counts too. Only the points that are registered count, so a pattern can stop fitting a name that no point has.
- A saved condition that can't be read isn't rewritten by a rename, and doesn't stop a rename or a removal.
- A name of over 100 bytes that an earlier build listed works as it reads, in a point, in a rule and as its entry's own name. For any other entry it's a new name, and so is 400 rather than `name_taken`.
- On a database from before the lists, they start with the names that its points have, misspelled or not.
- Tags are unique, whatever their case, which beyond ASCII is up to the database's locale. A new or changed tag is refused if it has a character that doesn't show, an accent that could be joined to its letter, or any gap but one ordinary space. A voltage is a magnitude, so it can't be negative.
- Adding or removing a space makes another tag, so "HV 101" can't become "HV101" while an approved procedure lists it. An earlier build's tag with a doubled, odd or outer space may still be retyped.
- A tag that an earlier build changed can't be changed back while the approval stands, since a new tag is compared with the one that the point has now. Until a planner edits or closes the procedure, it shows the approved tag, and isn't flagged for that.
- Saving a point with nothing changed still adds to its version. A preview's or a judgement's points have no version.
- Changing a point's attributes leaves its approvals standing until that night's recheck.
- A procedure lists each point once. Any planner may edit, submit or close any procedure.
- An approved procedure can't be submitted again until it's edited or flagged, and a closed one can't be changed at all.
- A superseded key stays so for the rest of its day, even if the steps are edited back. So use a new key for each submission.
- The recheck takes the procedures that are approved. A draft or a returned one is judged when it's submitted.
- A flag stays until a planner acts, even if the rule is relaxed again.
- If the server is down at 02:00, the recheck runs when it next starts.
- Nothing is ever deleted, apart from a name on a list. A rule is retired, a procedure is closed and an account is disabled.
- An admin may make accounts of any role, and so could change a rule through one and submit under it through another.
- An admin who has been disabled or demoted stays so when the server restarts, even if `ADMIN_NAME` names them.
- Nobody can reset a forgotten password, so the admin disables that account and adds another.
