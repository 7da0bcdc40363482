# Isolation method rule registry

An HTTP service on Postgres. Safety leads keep a registry of isolation points, and save rules such as "hydraulic above 3000 psi needs double block and bleed". Planners submit procedures, and each is approved only if every point has a method of its own kind, valve or electrical, that meets the strictest rule that matches it. Every night, approved procedures that no longer comply are flagged. NOTES.md has the finer rules.

## Running it
Postgres 14 or later has to be installed. This serves http://127.0.0.1:8080, on a development database:

    ADMIN_NAME=admin ADMIN_PASSWORD='choose a password' stet run

`stet release` builds it into out/. That needs `DATABASE_URL`, and also reads `HOST`, `PORT`, `HOSTS` (the names that it answers to) and `TZ`. The recheck starts at 02:00 in that time zone. If a procedure's recheck keeps failing, as when its point was written straight to the database with a value that can't be read, it stays approved, with an old `rechecked_at`. That's logged, and tried again each minute.

```sh
api=127.0.0.1:8080
login() { curl -s $api/login --json "{\"name\": \"$1\", \"password\": \"$2\"}" | sed 's/.*"token":"\([^"]*\)".*/\1/'; }
post() { curl -s "$api$2" -H "Authorization: Bearer $1" --json "$3"; echo; }

admin=$(login admin 'choose a password')
post $admin /accounts '{"name": "lena", "password": "a password for lena", "role": "safety_lead"}'
post $admin /accounts '{"name": "paul", "password": "a password for paul", "role": "planner"}'
lead=$(login lena 'a password for lena')
planner=$(login paul 'a password for paul')

post $lead /media '{"name": "mineral oil"}'
post $lead /points '{"tag": "HV-101", "energy": "hydraulic", "pressure_psi": 3500, "medium": "mineral oil"}'
post $lead /rules '{"name": "High pressure", "method": "double_block_and_bleed",
  "condition": "energy = \"hydraulic\" and pressure_psi > 3000"}'
post $planner /procedures '{"title": "Replace the seal", "steps": [{"point_id": 1, "method": "single_valve"}]}'
post $planner /procedures/1/submit ''
```
The last reply has `"outcome":"returned"`, and this among its `shortfalls`:

    {"point_id":1,"tag":"HV-101","chosen":"single_valve","required":"double_block_and_bleed","rules":[{"id":1,"version":1,"name":"High pressure"}]}

## Upgrading from a build that had no electrical methods
Stop the old build first, since the database refuses its approvals once the new one has started. Saved judgements don't change. The first recheck, at the next 02:00, flags every approved procedure that lists one of these:

| A point that | Is flagged as | To clear it |
|-|-|-|
| Is electrical | `wrong_kind`, since it could only have a valve's method | A planner gives the step an electrical method |
| Is electrical, where an old rule's condition isn't false | That rule is `undecided` too | A lead saves the rule again, as below |
| Has no energy | `energy_unknown` | A lead enters its energy |
| Isn't electrical, but has a voltage above zero | `mixed_energy` | A lead saves it at 0 V. If it's a motor valve, they also add its supply as an electrical point, and a planner adds that step |

A flag stays until a planner submits the procedure again. `GET /procedures?status=flagged` finds them, and `GET /points/:id/methods` shows what each point still needs.

The old rules have the `kind` `any` in `GET /rules`, and each one's preview has the electrical points that it holds up among its `undecided`. A lead clears one with `PUT /rules/:id`, which has to name its new `kind`, even to retitle or retire it:
- If it was written for breakers, save it with an electrical method and the kind `electrical`.
- If it was written for valves, save it with the kind `valve`. **It then no longer applies to any electrical point.**
- If it's meant for both, as a floor of `true` may be, first add an electrical rule with the same condition, and then save it with the kind `valve`.

An old rule's media and areas have to be listed before it's saved again, unless it's being retired.

## The API
The roles are `crew`, `planner`, `safety_lead` and `admin`. "Any" means anyone who's signed in.

| Route | Who | |
|-|-|-|
| `POST /login` | Public | `name` and `password`. Returns a bearer `token` |
| `POST /logout`, `PUT /password` | Any | The second takes `old_password` and `new_password` |
| `GET /accounts`, `POST /accounts` | Admin | `name`, `password` and `role` |
| `PUT /accounts/:id` | Admin | `role` and `is_disabled`, for any account but the caller's own. It holds from that account's next request |
| `GET /accounts/:id` | Any | Who saved a rule, or submitted a procedure |
| `GET /media`, `GET /areas` | Any | Each has an `id`, a `name` and a `point_count` |
| `POST /media`, `POST /areas` | Safety lead | `name`. It's 400 if that's over 100 bytes, as typed or as it would be listed, and 409 `name_taken` if it's listed already |
| `PUT /media/:id`, `PUT /areas/:id` | Safety lead | `name`, with the same limit. It renames the entry, and its points and rules follow, as below. It's 409 `name_taken` if another entry has the name, or 409 `rule_affected`. An entry's own name changes nothing |
| `DELETE /media/:id`, `DELETE /areas/:id` | Safety lead | It's 409 `name_in_use` while a point has it, or a rule in force compares that attribute with it by `=`, `!=` or `in`. If no point has it, the message has the first such rule's name, which is also the `field`, and its id |
| `GET /points?tag=`, `GET /points/:id` | Any | Each has a `version`, which starts at 1 |
| `GET /points/:id/methods` | Any | What a submission would accept now. It has the point's `kind`, the `allowed` methods from the weakest, the `reason` if its energy is unknown or mixed, the `rules` that match, those that are `undecided`, and what's `missing` |
| `POST /points` | Safety lead | `tag`, and whichever attributes are known. A `medium` or an `area` that isn't listed is 400, with that `field` |
| `PUT /points/:id` | Safety lead | The same, with `replaces_version`. It's 409 `stale_version` if that isn't the latest. A tag that's left exactly as it reads is never refused, even if a new point couldn't have it. While an approved procedure lists a point, a change of its tag beyond case or hidden characters is 409 `point_in_use`, and that includes adding or removing a space |
| `GET /rules`, `GET /rules/:id`, `GET /rules/:id/versions` | Any | The first two show the latest version, even if it's retired. Each version has a `kind` |
| `POST /rules` | Safety lead | `name`, `condition` and `method`. The reply has a `preview`. It's 400 if `=`, `!=` or `in` has an unlisted medium or area, which is then the `field` |
| `PUT /rules/:id` | Safety lead | The same, with `replaces_version` and perhaps `is_retired` and `kind`. It's 409 if that version isn't the latest. A `kind` that isn't the method's is 400. If the latest version's kind is `any`, a save without `kind` is 409 `kind_needed`. A retired version may have unlisted names |
| `GET /rules/:id/preview`, `GET /preview?condition=&kind=` | Any | The points that are `covered`, and those that are `undecided`. With a `kind` of `valve` or `electrical`, the second previews as such a rule would, and without one it goes by the condition alone. Page with `covered_after` and `undecided_after` |
| `GET /procedures?status=`, `GET /procedures/:id` | Any | A status is `draft`, `returned`, `approved`, `flagged` or `closed`. An approved one shows its tags as they were approved |
| `POST /procedures`, `PUT /procedures/:id` | Planner | `title`, and `steps`, each a `point_id` and a `method`. An edit makes it a draft again |
| `POST /procedures/:id/submit` | Planner | Returns a judgement, with 200 whether it's approved or returned. A repeat of its `idempotency-key` gets that judgement until the procedure is edited, flagged, closed or judged again. It's then 409 `superseded`, and changes nothing |
| `POST /procedures/:id/close` | Planner | Ends its rechecks, once the work is done |
| `GET /procedures/:id/judgements`, `GET /judgements/:id` | Any | A judgement has its `outcome`, `shortfalls`, `undecided` and `unsuited`, the `steps` with each point as it was, and the rule versions that it was `judged_by`. One from before there were kinds has no `unsuited` |

Lists other than accounts come 100 at a time, so pass a reply's `next` as `after`. To retry a change to a list, a point, a rule or a procedure safely, send an `idempotency-key` header. A key lasts for a day. A repeat of a submission whose judgement is over 1 MiB may be 409 `already_done`, so read that from `GET /procedures/:id/judgements`.

- **Methods** are ranked only within their kind. From the weakest, the `valve` ones are `single_valve`, `double_block`, `double_block_and_bleed` and `double_block_and_bleed_spool_removed`. The `electrical` ones are `switch_locked_off`, `fuses_removed`, `racked_out` and `racked_out_and_grounded`.
- **A point's kind** is `electrical` if that's its energy, `valve` for any other energy, and unknown if it has none.
- **A rule's kind** is its method's, and it passes over points of the other kind. For a point of unknown kind it's undecided unless its condition is false, and `energy` is `missing`. A rule from before there were kinds has the kind `any`. That's judged as a `valve` rule, except that it's undecided for an electrical point unless its condition is false.
- **Unsuited steps** may be in a draft, but stop an approval. They're listed in step order, each with its `point_id`, `tag`, `chosen` and the first `reason` that applies: `energy_unknown`, `mixed_energy` if the point isn't electrical but has a voltage above zero, or `wrong_kind`. Enter a motor valve as two points.
- **Attributes:** `pressure_psi`, `voltage_v` and `temperature_f` are numbers of up to two decimal places. `medium` and `area` are names from their lists. `energy` is `electrical`, `mechanical`, `hydraulic`, `pneumatic`, `chemical`, `thermal` or `other`.
- **Conditions** compare an attribute, on the left, with a value. All have `=`, `!=` and `in (…)`. Numbers also have `<`, `<=`, `>` and `>=`, and texts have `contains`, `starts_with` and `like`. A text's case is ignored, as are characters that don't show. A pattern keeps its outer spaces, so `contains " oil"` fits "crude oil" but not "oil". Join them with `and`, `or`, `not` and parentheses, or write `true` for every point.
- **A rename** gives a new version to each point that has the old name, and to each rule in force that compares that attribute with it by `=`, `!=` or `in`. The condition gets the new name, in double quotes, and is otherwise as it was written. Patterns aren't rewritten, so it's 409 `rule_affected` if a rule in force would have another answer for any point, or a condition of over 1,000 bytes. The message has the first such rule's name, which is also the `field`, and its id. Approvals stand, and saved judgements keep the old name.
- **Limits:** 500 rules in force across all kinds, 1,000 bytes in a condition and 200 steps in a procedure. An ordinary submission takes milliseconds. At all three limits a submission or a recheck can take 15 seconds, and holds up one of the server's cores, during which `/healthz` can answer 503. That time is for one caller, and several at once can get 503. A rename takes about 0.1 s for 5,000 points, and 9 s for 500,000. Each rule that has a pattern which fits just one of the two names adds a scan of those points, and a rename that runs past 60 s is undone.

## How we know that it's right
The proofs cover the step from "these rules match this point" to the verdict. **Whether a condition matches a point, or is undecided for it, is only tested.** So is every SQL statement.

**Proved, of a verdict,** for whatever steps and rules are judged:
- The steps are approved exactly when none is unsuited, every rule is decided for every point, and no matching rule ranks above that point's method. The methods have the kinds and the order that are listed above, and two of different kinds are never ranked.
- An approval never has a valve's method for an electrical point or the other way round, a point with no energy, or a valve with a voltage above zero. Nor does it leave a rule of the kind `any` unmet for any point, unless its condition is false there.
- Each unsuited step is named with the first reason that applies, and no other step is. Their order is only tested.
- Each shortfall and each undecided rule is named with its point, and the method that's demanded is that of the strictest matching rule.
- A shortfall has its point's own tag and chosen method, and cites only rules that match and ask for more.
- An undecided entry cites only undecided rules. Its `missing` lists just what the point lacks, of its energy and the attributes that were found in those rules' conditions. Finding them is only tested.
- Adding rules or points, or reordering them, never turns a refusal into an approval.
- The verdict cites every rule version that it was given.

**Proved, of a point's methods:** a method is `allowed` exactly when just that step would be approved under the same rules. The rest of that reply, and the order of its methods, are only tested.

**Proved, of a condition,** once its text has been parsed:
- It's valid exactly when it only compares attributes that points have, in the ways that are listed above. A rule with a valid condition can still be refused, as for an unlisted name.
- It keeps the comparisons that were parsed, joined in the same way. Only its values are respelled, as when "Steam" becomes "steam".
- It's given each of the point's known attributes under that attribute's name, and no value for a missing one.

**Proved, of a submission and a recheck:**
- The judgement that's sent to the database is the whole verdict on the steps that were read for that procedure, under every rule version that was read with them. It's an approval exactly when it has no shortfall, no undecided rule and no unsuited step.
- A recheck only ever records a flag. Once it has judged a procedure, it leaves that unflagged only if it would be approved now. That it gets to every approved procedure each night is only tested.
- Nothing else records a judgement.

**Proved, of changes to rules:**
- Every version that a lead writes is first checked against the lists. That the check refuses an unlisted name, unless the version is retired, is only tested.
- Before a rename saves a rewritten condition, it checks that this is within 1,000 bytes, and asks the database whether any point's answer would change. It saves the condition only if both checks pass.
- Nothing more is proved of a rename. It's only tested that the right texts are rewritten, that the database's answer is right, and that a rule which isn't rewritten can stop a rename too.

**Proved, of who may do what:**
- The routes that change rules, points and the lists admit exactly the safety leads, and those that write and submit procedures admit exactly the planners. That signing in finds the right role is only tested.
- An admin is given permission to change any account's access but their own. That only admins reach that route, and that the change takes effect, are only tested.

**Where the proofs stop.** These are only tested too:
- That the queries find the right point, the procedure's own steps and the rules in force, and that what's sent to the database is saved as it is.
- How a condition's text is parsed, and how numbers are converted.
- That respelling a name changes only its case, spacing and hidden characters, and does the same for a point as for a condition.
- That a submission or a recheck succeeds at all. The proofs say what it records if it does, and nothing of a call that panics.

**Checked by the database,** at every commit, whichever program sends it:
- A rule's version or a judgement can't be altered or deleted, and an approval can't have a shortfall, an undecided rule or an unsuited step.
- An approved, returned or flagged procedure has its own latest judgement, with that outcome, and exactly the points and methods that the judgement lists.
- Steps change only in a draft, and a closed procedure stays closed.
- A point's medium and area are on their lists, and each change to a point adds one to its version.
- The last admin who isn't disabled can't be disabled or demoted.

It doesn't evaluate rules, so it can't tell a forged judgement from a real one, though the next recheck flags a forged approval that doesn't comply. Nor does it respell a name or hold a tag, so change the lists and the points through the API.

**Only tested:**
- Matching and previews, against a plain version that shares no code with them (src/plain.tests), for each kind of comparison on every attribute, and for each kind of rule.
- The whole server, against a model of the spec over days of random work (src/model.tests). That compares each judgement and each point's methods with the model's, and reads the judgements back at the end.
- That a repeated submission only gets a judgement that its procedure still stands on. The model repeats the day's submissions after every action.
- That a rule keeps the kind `any` until a lead names another. The model covers that.
- That a tag is held while it's approved, that an approval shows the approved tags, and that a stale edit of a point is refused. The model covers all three.
- That a name is removed exactly when no point and no rule in force has it, for each kind of comparison, and in the model.
- That a new name is taken exactly when it fits both as typed and as listed, and that any listed name works as it reads.
- That a rename rewrites just the right texts, and is refused exactly when an answer would change, against the plain version and the model. That it's whole or not at all, under crashes and races.
- Races between submissions, edits, closings, renames, changes to rules, points and lists, admins' removals and the recheck, each at many offsets (src/races.tests). These are on one copy of the server. test/two_copies.py races submissions, renames, removals of names, changes to rules and points, and the recheck on two.
- Submissions and rechecks under crashes and lost messages, and the nightly schedule.
- Starting on an earlier build's data (src/upgrade.tests), and that any build's point can be saved as it reads.
- Signing in, who may call each route, and that no password is saved, logged or sent back.
- The limits: test/largest.py submits, rechecks and reads back at them on the built server, and slow/ has the same with the slowest rules. test/largest_lists.py renames and removes names at them.
