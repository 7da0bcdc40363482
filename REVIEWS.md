# Reviews

## 2027-01-07, of 1473edb
One small bug. I found no wrong approval, no lost data and no way round a role.

### What I tried
All of it was over HTTP, on Postgres 15, and all but the odd values on a build from `stet build`.
- About 5,500 random rules, each followed by a rename and a submission, against an evaluator of my own. The names had quotes, backslashes, `%`, `_`, accents and hidden characters. Previews, rewritten conditions, versions, refusals, shortfalls and undecided rules all agreed.
- Odd numbers, tags, names and cursors, and the deepest and longest conditions that can be saved.
- Strangers, wrong roles, disabled accounts, changed passwords and repeated idempotency keys.
- Up to eight callers at once, who renamed, edited points and rules, and submitted, over 20,000 points. None got a 5xx, and no point or rule kept an old name.
- Previews and renames at up to 500,000 points. A rename of them all took 11 to 21 s, with 100 rules whose pattern stopped fitting. One that was killed part-way changed nothing.
- A server that was down at 02:00, and a recheck of 2,000 procedures with renames going on and one unreadable point. The 1,000 that no longer complied were each flagged once.

I didn't run an earlier build. For a rule of the kind `any`, I wrote the row by hand.

### Bugs
**1. A name can be listed in a spelling that the service then refuses (minor).**
- **Input:** the area "unit 3" has the point V-1. A lead renames it to `İZMİT RAFİNERİSİ İKİNCİ HİDROKRAKER ÜNİTESİ KİMYASAL DOZAJ VE FİLTRE İSTASYONU`, which is 93 bytes. That's 200, and the entry's `name` is now 107 bytes, as is V-1's `area`. The lead then sends that listed name back: in `PUT /points/1` with a new pressure, in `POST /points`, and in `PUT /areas/1`. `POST /media` lists such a name too, as with 50 of `İ`.
- **Right answer:** either the name is refused at the start, or it can be used as it's listed. README.md says that a point's medium and area are "names from their lists", and the ticket says "Giving an entry its own name is 200".
- **What it did:** all three got 400, "must be up to 100 bytes, and not blank". So a point can't be read, corrected and saved, unless the lead retypes the name as it was first typed or renames the area again.

### For the owner to decide
README.md or NOTES.md names each of these, so they aren't bugs. I saw each one, and each could hurt a crew.
1. **A repeated key answers "approved" for steps that weren't judged.** Submit with an `idempotency-key` and be approved, edit the step down to `single_valve`, and submit with the same key. The reply is 200 `approved`, with the old steps, while the procedure is a draft. Should that be a 409?
2. **A rule can outlive its name.** With a rule on `medium = "h2s"` and no such point, removing "h2s" is 204. A point with the newly listed "hydrogen sulfide" is then approved with a single valve. Should a rule in force hold its names on the list?
3. **A rename can take an area out of a pattern's reach.** With a rule on `area starts_with "unit" and pressure_psi > 5000`, and no point above that yet, renaming "unit 3" to "crude unit" is 200. A point there that's later saved at 6,000 psi is approved with a single valve. The ticket asks for this. Should the reply name such rules?
4. **A rule that can't match is saved, and only its empty preview shows it.** That's so of `medium contains "sulphide"` where the list has "hydrogen sulfide", and of `energy = "chemical"` with `racked_out`. It's also so of `medium contains "sulfide "`, since a pattern keeps its outer spaces, though NOTES.md says that a condition's texts are read as names are.
5. **Retitling a rule of the kind `any` stops it protecting breakers.** With such a rule on `voltage_v > 600`, a 4,160 V breaker with `switch_locked_off` is returned. Once a lead changes just the rule's name, it's approved. Should that need a confirmation?
6. **An approval stands until the night, whatever its point becomes.** A valve that was approved with `single_valve` was saved as electrical at 4,160 V, and its procedure still showed `approved`. You've chosen this before, but that was before methods had kinds.
7. **A procedure that can't be rechecked stays `approved`.** With a point's energy made unreadable in the database, its eight procedures stayed so, with no `rechecked_at`. Should they be flagged?

## 2027-01-07, a second look, of 42ae508
Two more small bugs. I found no wrong approval, no lost data and no way round a role. The code hasn't changed since the review above, so its bug and its questions still stand.

### What I tried
All of it was over HTTP, on Postgres 15, with builds from `stet build`.
- Upgrades from data that four earlier builds really wrote (c092994, 8c786a1, 99558ed and bb55cb5), straight from each and through them all in turn. It had odd tags and names. Every judgement read back the same, a saved idempotency key still worked, and the next recheck flagged the breaker that had a valve's method.
- A recheck on two copies, with their database connections cut five times and then one copy frozen. All 1,000 procedures were flagged, each once.
- A recheck of 30,000 approved procedures under 300 rules, which I copied into the database from a real one. I stopped it half-way, when it was flagging about 200 a second.
- A server that was down over its very first night, and a misspelled `TZ`.
- Up to 40 planners at once, and 20 while a lead renamed and added rules. None got an error. Then eight submissions and twelve reads of a judgement at once, at the limits.
- Paging past 100 in both lists of a preview, and in versions, areas and judgements.
- An admin's own id in other spellings, odd account names and passwords, misspelled and repeated JSON fields, conditions as a lead might mistype them, and bringing back a retired rule after a rename.

I didn't try a change of the clocks, a restart of Postgres itself, or a database in another locale.

### Bugs
**1. After an upgrade, a point can't be corrected if its tag has a twin (minor, and only on data from the first builds).**
- **Input:** on c092994, add the hydraulic points `HV 101` and `HV  101`, the second with two spaces, both at 100 psi. Add a rule that asks for `double_block` where `pressure_psi > 3000`, and have a procedure of each point approved with `single_valve`. Start this build, and save the second point at 3,500 psi.
- **Right answer:** it can be saved, and that night flags its procedure. README.md holds only the tag of such a point, and NOTES.md says that a tag with a doubled space "may still be retyped, since the point can't be saved otherwise".
- **What it did:** it refused each tag. `HV  101` is 400, `HV 101` and `hv 101` are 409 `tag_taken`, and `HV 102` is 409 `point_in_use`. So the lead couldn't record the pressure, and the procedure was still approved with a single valve after the night. A planner would first have to edit or close one of the two procedures.

**2. A repeat of a large submission doesn't get its judgement (minor).**
- **Input:** 120 rules such as `energy = "hydraulic" and pressure_psi > 3000`, and a procedure of 200 hydraulic points that have no pressure. Submit it twice with the same `idempotency-key`. The first reply is 200 `returned`, and is 1.6 MB.
- **Right answer:** the same reply again. NOTES.md says, with no limit on size, "A submission that repeats an `idempotency-key` within a day gets the first judgement".
- **What it did:** 409 `already_done`, which README.md doesn't mention, with no outcome and no judgement's id. It wasn't judged twice, and the first judgement was saved.

### For the owner to decide
1. **README.md's way to clear an old rule can be refused.** It says to "save it as it is". But the lists start with just the names that points have, so an old rule on `medium = "h2s"`, which no point has yet, is then 400 "isn't a listed medium". Should the steps for upgrading say to list such a name first?
2. **The 15 seconds at the limits is for one caller.** With the slowest rules that can be saved, one submission took 10 s. Four at once, of different procedures on four cores, took up to 38 s. Of eight at once, five got 503 after 67 to 85 s, and stayed drafts. With 500 long rules that have no patterns, all eight were judged within 5 s. Should README.md say so?
