# Reviews

## 2027-01-07, of 1473edb
One small bug. I found no wrong approval, no lost data and no way round a role.

### What I tried
All of it was over HTTP, on Postgres 15, and all but the odd values on a build from `stet build`.
- About 5,500 random rules, each followed by a rename and a submission, against an evaluator of my own. The names had quotes, backslashes, `%`, `_`, accents and hidden characters. Previews, rewritten conditions, versions, refusals, shortfalls and undecided rules all agreed.
- Odd numbers, tags, names and cursors, and the deepest and longest conditions that can be saved.
- Strangers, wrong roles, disabled accounts, changed passwords and repeated idempotency keys.
- Up to eight callers at once, who renamed, edited points and rules, and submitted, over 20,000 points. None got a 5xx, and no point or rule kept an old name.
- Previews and renames at up to 500,000 points. A rename of them all took 11 to 21 s, with 100 rules whose pattern stopped fitting. One that was killed part-way changed nothing.
- A server that was down at 02:00, and a recheck of 2,000 procedures with renames going on and one unreadable point. The 1,000 that no longer complied were each flagged once.

I didn't run an earlier build. For a rule of the kind `any`, I wrote the row by hand.

### Bugs
**1. A name can be listed in a spelling that the service then refuses (minor).**
- **Input:** the area "unit 3" has the point V-1. A lead renames it to `İZMİT RAFİNERİSİ İKİNCİ HİDROKRAKER ÜNİTESİ KİMYASAL DOZAJ VE FİLTRE İSTASYONU`, which is 93 bytes. That's 200, and the entry's `name` is now 107 bytes, as is V-1's `area`. The lead then sends that listed name back: in `PUT /points/1` with a new pressure, in `POST /points`, and in `PUT /areas/1`. `POST /media` lists such a name too, as with 50 of `İ`.
- **Right answer:** either the name is refused at the start, or it can be used as it's listed. README.md says that a point's medium and area are "names from their lists", and the ticket says "Giving an entry its own name is 200".
- **What it did:** all three got 400, "must be up to 100 bytes, and not blank". So a point can't be read, corrected and saved, unless the lead retypes the name as it was first typed or renames the area again.

### For the owner to decide
README.md or NOTES.md names each of these, so they aren't bugs. I saw each one, and each could hurt a crew.
1. **A repeated key answers "approved" for steps that weren't judged.** Submit with an `idempotency-key` and be approved, edit the step down to `single_valve`, and submit with the same key. The reply is 200 `approved`, with the old steps, while the procedure is a draft. Should that be a 409?
2. **A rule can outlive its name.** With a rule on `medium = "h2s"` and no such point, removing "h2s" is 204. A point with the newly listed "hydrogen sulfide" is then approved with a single valve. Should a rule in force hold its names on the list?
3. **A rename can take an area out of a pattern's reach.** With a rule on `area starts_with "unit" and pressure_psi > 5000`, and no point above that yet, renaming "unit 3" to "crude unit" is 200. A point there that's later saved at 6,000 psi is approved with a single valve. The ticket asks for this. Should the reply name such rules?
4. **A rule that can't match is saved, and only its empty preview shows it.** That's so of `medium contains "sulphide"` where the list has "hydrogen sulfide", and of `energy = "chemical"` with `racked_out`. It's also so of `medium contains "sulfide "`, since a pattern keeps its outer spaces, though NOTES.md says that a condition's texts are read as names are.
5. **Retitling a rule of the kind `any` stops it protecting breakers.** With such a rule on `voltage_v > 600`, a 4,160 V breaker with `switch_locked_off` is returned. Once a lead changes just the rule's name, it's approved. Should that need a confirmation?
6. **An approval stands until the night, whatever its point becomes.** A valve that was approved with `single_valve` was saved as electrical at 4,160 V, and its procedure still showed `approved`. You've chosen this before, but that was before methods had kinds.
7. **A procedure that can't be rechecked stays `approved`.** With a point's energy made unreadable in the database, its eight procedures stayed so, with no `rechecked_at`. Should they be flagged?
