# Notes

## Open questions about the spec
None.

## What must always hold
1. No procedure is approved, or left unflagged by a recheck, unless each method is of its point's kind and ranks at or above every rule that matches that point. Nor is one with a point whose energy is unknown or mixed. Each shortfall and each unsuited step is named. Methods of different kinds are never ranked against each other, so a method of the wrong kind is never also a shortfall.
2. If a rule can't be decided for a point because an attribute is missing, the procedure isn't approved, and the point and the rule are named.
3. Changing a rule saves a new version, and never alters an earlier version or a judgement, which always reads back as it first did. An approval cites the versions that it was judged by, covers only the steps that were judged, and can't be brought back once an edit, a flag or a return has followed it.
4. A saved rule names only attributes that points have. A condition that could once be saved stays readable, with the same meaning, whatever the lists become.
5. Only safety leads change rules, points and the lists, and only planners submit.
6. Previews and a point's methods agree with a submission at that moment. A preview shows just the points that it would find the rule to match, and a method is `allowed` exactly when a procedure of just that step would be approved.
7. An approved procedure that no longer complies is flagged by the next morning. So whatever a submission can judge, the recheck can too.
8. A submission never answers "approved" unless the procedure is approved at that moment, even if it repeats an `idempotency-key`.
9. A character that doesn't show, or the kind or width of a space, never changes which rules match a point.
10. Every medium and area that a point has is on its list, and neither a rename nor a removal leaves a rule in force comparing with the old name, even when requests race. A rename happens whole or not at all, and one that's refused changes nothing.
11. A rename never changes a rule's answer for any point, so approved procedures stay approved.
12. An approved procedure never shows a tag that differs from the approved one by more than case, hidden characters, or the kind or width of a gap, even when a submission races the change. If an earlier build let the tag change, it shows the approved one.
13. A point is only ever saved over its latest version, and each save adds one. Every point can be saved just as it reads, whichever build wrote it.
14. A rule of the kind `any` never quietly stops protecting an electrical point. It's undecided for one unless its condition is false, and stays so until a lead saves it with a `kind`.
15. There's always an admin who isn't disabled, even when two remove each other at once. Nobody disables or demotes themselves.

## Other rules
### Judging
- Any method of a point's kind is approved if no rule matches the point or is undecided for it, unless its energy is mixed. An undecided rule holds up a procedure even if the chosen method would satisfy it.
- The rest of a condition may settle a comparison on a missing attribute. `energy = "hydraulic" and pressure_psi > 3000` doesn't match a thermal point that has no pressure, but `pressure_psi > 3000` alone is undecided for it.
- A point that isn't electrical needs no voltage, so leaving that out of an edit clears `mixed_energy` just as 0 V does. A point with mixed energy is of the kind `valve`, so it can have a shortfall too.
- A saved condition that can't be read is logged, and is undecided for every point, so nothing is approved or passes a recheck until a lead changes or retires that rule. It adds nothing to `missing`, apart from `energy` if the point has none. It isn't rewritten by a rename, and stops neither a rename nor a removal.
- Unsuited steps are listed in step order. A judgement from before there were kinds has no `unsuited`.

### Rules
- A condition can't test for null, since that would let a point through for lacking an attribute.
- A rule is saved even if it can match nothing, as with a misspelled pattern, or `energy = "electrical"` with `double_block`. Only its empty preview shows that.
- A `kind` that isn't the method's is 400. So is an unlisted medium or area, which is then the `field`, unless the version is retired or the condition is only being previewed.
- `GET /rules` and `GET /rules/:id` show the latest version, even if it's retired. A retired rule covers no points.

### Media and areas
- A name is listed in lower case, without the space around it or any character that doesn't show, and with one ordinary space for each gap. Renaming an entry to its own name changes nothing.
- When a rule stops a rename or a removal, the message has the first such rule's id and its name, which is also the `field`. If a point has the name too, a removal says that instead.
- A rename writes the new name in double quotes, and goes ahead even if the rule has another name that an earlier build removed.
- Whether a rename changes an answer goes by the condition alone, so a point of the other kind counts too. Only registered points count, so a pattern can stop fitting a name that no point has.
- A name of over 100 bytes that an earlier build listed works as it reads, in a point, in a rule and as its entry's own name. For any other entry it's a new name, and so is 400 rather than `name_taken`.
- On a database from before the lists, they start with the names that its points have, misspelled or not.

### Points
- Tags are unique, whatever their case, which beyond ASCII is up to the database's locale. A new or changed tag is refused if it has a character that doesn't show, an accent that could be joined to its letter, or any gap but one ordinary space.
- Adding or removing a space makes another tag, so "HV 101" can't become "HV101" while an approved procedure lists it. An earlier build's tag with a doubled, odd or outer space may still be retyped.
- A tag that an earlier build changed can't be changed back while the approval stands, and the procedure isn't flagged for it.
- A voltage is a magnitude, so it can't be negative.
- A point starts at version 1, and a save adds one even if nothing changed. An attribute that a save leaves out becomes unknown.

### Procedures
- A procedure lists each point once. Any planner may edit, submit or close any procedure.
- An approved procedure can't be submitted again until it's edited or flagged, and a closed one can't be changed at all.
- A superseded key stays so for the rest of its day, even if the steps are edited back. A repeat whose judgement is over 1 MiB may be 409 `already_done`, so read that from `GET /procedures/:id/judgements`.
- An approval stands until the night's recheck, whatever its points and rules become. If the server is down at 02:00, the recheck runs when it next starts.
- A procedure whose recheck keeps failing, as when its point can't be read, stays approved with an old `rechecked_at`. That's logged, and tried again each minute.

### Accounts
- An admin may make accounts of any role, and so could change a rule through one and submit under it through another.
- A change to an account holds from its next request. An admin who has been disabled or demoted stays so when the server restarts, even if `ADMIN_NAME` names them.
- Nobody can reset a forgotten password, so the admin disables that account and adds another.
