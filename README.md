# Isolation method rule registry

Before a maintenance crew works on a pump, a line or a panel, they isolate it from its energy. This HTTP service checks their plan against the plant's safety rules, and keeps its data in Postgres.

- A **point** is a place that can be isolated, such as a valve or a breaker. It has a tag, such as HV-101, and attributes such as its energy and its pressure.
- A **rule** is a condition and the method that it requires, as in "hydraulic above 3000 psi needs double block and bleed". Safety leads keep the points and the rules, and each change to a rule saves a new version.
- A **procedure** is a planner's list of steps, each a point and the method chosen for it.
- A **judgement** is the permanent record of checking a procedure. It approves the procedure only if every method suits its point and meets the strictest rule that matches. Otherwise it returns the procedure and names what's wrong.

Each night the service rechecks the approved procedures, and flags those that no longer comply.

## Getting a procedure approved
With Postgres 14 or later installed, this starts the service on a development database:

    ADMIN_NAME=admin ADMIN_PASSWORD='choose a password' stet run

The rest runs in another terminal, needs curl 7.82 or later, and assumes that the database is new. First the admin adds a safety lead and a planner.

```sh
api=127.0.0.1:8080
login() { curl -s $api/login --json "{\"name\": \"$1\", \"password\": \"$2\"}" | sed 's/.*"token":"\([^"]*\)".*/\1/'; }
send() { curl -s -X "$2" "$api$3" -H "Authorization: Bearer $1" --json "$4"; echo; }

admin=$(login admin 'choose a password')
send $admin POST /accounts '{"name": "lena", "password": "a password for lena", "role": "safety_lead"}'
send $admin POST /accounts '{"name": "paul", "password": "a password for paul", "role": "planner"}'
lead=$(login lena 'a password for lena')
planner=$(login paul 'a password for paul')
```
The lead adds a point and a rule, and the planner submits a procedure whose method is too weak.

```sh
send $lead POST /media '{"name": "mineral oil"}'
send $lead POST /points '{"tag": "HV-101", "energy": "hydraulic", "pressure_psi": 3500, "medium": "mineral oil"}'
send $lead POST /rules '{"name": "High pressure", "method": "double_block_and_bleed",
  "condition": "energy = \"hydraulic\" and pressure_psi > 3000"}'
send $planner POST /procedures '{"title": "Replace the seal", "steps": [{"point_id": 1, "method": "single_valve"}]}'
send $planner POST /procedures/1/submit ''
```
The judgement has `"outcome":"returned"`, and this among its `shortfalls`:

    {"point_id":1,"tag":"HV-101","chosen":"single_valve","required":"double_block_and_bleed","rules":[{"id":1,"version":1,"name":"High pressure"}]}

The planner changes the step to the required method, and submits it again.

```sh
send $planner PUT /procedures/1 '{"title": "Replace the seal", "steps": [{"point_id": 1, "method": "double_block_and_bleed"}]}'
send $planner POST /procedures/1/submit ''
```
This judgement has `"outcome":"approved"`.

For a real plant, `stet release` builds the service into out/. That program needs `DATABASE_URL`, and also reads `HOST`, `PORT`, `HOSTS` (the names that it answers to) and `TZ`. The recheck starts at 02:00 in that time zone.

## The API
An account's role is `crew`, `planner`, `safety_lead` or `admin`. Anyone who's signed in may read everything but the list of accounts. Only a medium or an area is ever deleted.

| Subject | To read | To change | Who changes it |
|-|-|-|-|
| Signing in | | `POST /login`, `POST /logout`, `PUT /password` | Anyone |
| Accounts | `GET /accounts`, `/accounts/:id` | `POST /accounts`, `PUT /accounts/:id` | Admin |
| Media | `GET /media` | `POST /media`, `PUT` or `DELETE /media/:id` | Safety lead |
| Areas | `GET /areas` | `POST /areas`, `PUT` or `DELETE /areas/:id` | Safety lead |
| Points | `GET /points?tag=`, `/points/:id`, `/points/:id/methods` | `POST /points`, `PUT /points/:id` | Safety lead |
| Rules | `GET /rules`, `/rules/:id`, `/rules/:id/versions` | `POST /rules`, `PUT /rules/:id` | Safety lead |
| Previews | `GET /rules/:id/preview`, `/preview?condition=&kind=` | | |
| Procedures | `GET /procedures?status=`, `/procedures/:id` | `POST /procedures`, `PUT /procedures/:id`, `POST /procedures/:id/close` | Planner |
| Judgements | `GET /procedures/:id/judgements`, `/judgements/:id` | `POST /procedures/:id/submit` | Planner |

A login returns a bearer `token`. A change of password takes `old_password` and `new_password`, and an admin changes another account by sending its `role` and `is_disabled`.

Lists other than accounts come 100 at a time, so pass a reply's `next` as `after`. To retry a change to a list, a point, a rule or a procedure safely, send an `idempotency-key` header, which lasts for a day. A `PUT` of a point or a rule needs `replaces_version`, and is 409 `stale_version` unless that's the latest.

### Points and methods
A point has a `tag`, and whichever attributes are known. Its `energy` is `electrical`, `mechanical`, `hydraulic`, `pneumatic`, `chemical`, `thermal` or `other`. Its `pressure_psi`, `voltage_v` and `temperature_f` have up to two decimal places, and its `medium` and `area` have to be on their lists. While an approved procedure lists a point, a change of its tag beyond case or hidden characters is 409 `point_in_use`.

Points and methods have one of two kinds. A point is `electrical` if that's its energy, and `valve` if it has any other. Methods are ranked within their kind, here from the weakest:
- The `valve` methods are `single_valve`, `double_block`, `double_block_and_bleed` and `double_block_and_bleed_spool_removed`.
- The `electrical` methods are `switch_locked_off`, `fuses_removed`, `racked_out` and `racked_out_and_grounded`.

`GET /points/:id/methods` shows a point's `kind`, the methods that are `allowed` now, and the `rules` that match. If none is allowed, it gives the `reason`, or the `undecided` rules and what's `missing`.

### Rules
A rule has a `name`, a `condition` and a `method`. It has its method's `kind`, and passes over points of the other kind. A `PUT` with `is_retired` takes it out of force. An old build's rules have the kind `any`, which is explained under Upgrading.

A condition compares an attribute, on the left, with a value. Every attribute has `=`, `!=` and `in (…)`, and a medium or an area that's compared in those ways has to be listed. Numbers also have `<`, `<=`, `>` and `>=`. Media and areas also have the patterns `contains`, `starts_with` and `like`. Join comparisons with `and`, `or`, `not` and parentheses, or write `true` for every point. Case and hidden characters are ignored, but a pattern keeps its outer spaces, so `contains " oil"` fits "crude oil" and not "oil".

A rule is *undecided* for a point if its answer depends on an attribute that the point lacks. If the point has no energy, every rule is undecided unless its condition is false.

Saving a rule returns a `preview` of the points that are `covered` and those that are `undecided`, which you page with `covered_after` and `undecided_after`. `GET /preview` tries a condition without saving it, either alone or as a rule of some `kind`.

### Procedures and judgements
A procedure has a `title` and `steps`. Its status is `draft`, `returned`, `approved`, `flagged` or `closed`. An edit makes it a draft again, a flag stays until a planner acts, and closing it ends its rechecks. An approved one shows its tags as they were approved.

A submission is 200 whether it's approved or returned. Its judgement has the `steps`, with each point as it was, and the rule versions that it was `judged_by`. An entry in any of these three lists stops an approval:
- `shortfalls` has each step whose method is weaker than a matching rule's.
- `undecided` has each point that a rule is undecided for, and what it's `missing`.
- `unsuited` has each step that can't isolate its point, with the first `reason` that applies. That's `energy_unknown`, then `mixed_energy` if a point that isn't electrical has a voltage above zero, and then `wrong_kind`. So enter a motor valve as two points.

A submission that repeats its `idempotency-key` gets the same judgement until the procedure is edited, flagged, closed or judged again, and is then 409 `superseded`.

### Media and areas
Each entry of these two lists has an `id`, a `name` and a `point_count`. A name that's listed already is 409 `name_taken`. A removal is 409 `name_in_use` while a point has the name, or a rule in force compares with it by `=`, `!=` or `in`.

A `PUT` renames an entry, and gives a new version to those points and rules. A rule keeps everything but the old name, and judgements don't change. Patterns aren't rewritten, so a rename is 409 `rule_affected` if a rule in force would have another answer for some point, or too long a condition.

### Limits
- A tag has 1 to 40 bytes.
- A medium or an area has up to 100 bytes, both as it's typed and as it's listed, and can't be blank.
- A rule's name has 1 to 120 bytes, and its condition has up to 1,000.
- Up to 500 rules may be in force, and one more is 409 `too_many_rules`.
- A procedure's title has 1 to 200 characters, and it has 1 to 200 steps.

An ordinary submission takes milliseconds. With 200 steps and 500 of the slowest rules, a submission or a recheck takes 7 to 19 seconds and holds up one core, so `/healthz` can answer 503. Several at once can get 503 too.

A rename takes about 0.1 s for 5,000 points and 9 s for 500,000. Each pattern that fits just one of the two names adds a scan of those points, and a rename that runs past 60 s is undone.

## How we know that it's right
### What's proved
The proofs take it as given whether a condition matches a point. They say what a call records if it succeeds, and not that it will.
- Steps are approved exactly when none is unsuited, every rule is decided for every point, and no matching rule ranks above that point's method, by the rankings above. So an approval never has a method of the wrong kind, a point with unknown or mixed energy, or an unmet rule of the kind `any` whose condition isn't false.
- A judgement names every shortfall, undecided rule and unsuited step, and nothing else. Each entry has the right point, methods, rules and reason. Its `missing` has just what the point lacks, of its energy and the attributes that were found in those rules.
- Adding rules or steps, or reordering them, never turns a refusal into an approval.
- A method is `allowed` exactly when just that step would be approved.
- A parsed condition is valid exactly when it has only the attributes and comparisons given above, though its rule may still be refused. It keeps its comparisons, with only their values respelled, and is given just the point's known attributes.
- Only a submission or a recheck records a judgement. What it sends to the database is the whole verdict on the steps that it read, and cites every rule version that it read.
- A recheck only ever records a flag, and leaves a procedure that it has judged unflagged only if that would be approved now.
- A lead's version of a rule is saved only after the check against the lists. A rename's is saved only if it's within 1,000 bytes, and the database has said that no point's answer changes.
- The checks of a role admit exactly the safety leads, or exactly the planners. An admin gets permission to change any account but their own.

### What the database checks
It checks these at every commit, whichever program sends it.
- A rule's version or a judgement can't be altered or deleted, and an approval can't have a shortfall, an undecided rule or an unsuited step.
- An approved, returned or flagged procedure has its own latest judgement, with that outcome and exactly its steps.
- Steps change only in a draft, and a closed procedure stays closed.
- A point's medium and area are on their lists, and each change to a point adds one to its version.
- The last admin who isn't disabled can't be disabled or demoted.

It doesn't evaluate rules, so it can't spot a forged approval, though the next recheck flags one that doesn't comply. Nor does it respell a name or hold a tag, so make changes through the API.

### What's only tested
Everything else is only tested, including these:
- **Whether a condition matches a point, or is undecided for it,** is compared with a plain version that shares no code with the service (src/plain.tests). So are parsing, respelling, converting numbers, finding a condition's attributes, previews, and what a rename rewrites or refuses.
- **The SQL statements** are tested by comparing the whole server with a model, over days of random work (src/model.tests). That also covers the lists' checks, held tags, stale edits, repeats and the order of a judgement's lists.
- Requests are raced at many offsets (src/races.tests), and on two copies of the server (test/two_copies.py). Submissions, rechecks and renames are also run under crashes and lost messages.
- Other tests cover signing in, who may call each route, that no password leaks, that each night's recheck reaches every approval, and starting on an earlier build's data.
- The built server is run at its limits by test/largest.py and test/largest_lists.py, and with the slowest rules by slow/slowest_rules.sh.

NOTES.md has the rules that must always hold, and the finer ones that this page leaves out.

## Upgrading
A new build migrates the database when it starts, and saved judgements don't change. The rest of this section is for a plant whose old build had no electrical methods.

Stop the old build first, since the database refuses its approvals once the new one has started. The next recheck flags each approved procedure that lists one of these points:
- An electrical point is `wrong_kind`, until a planner gives its step an electrical method.
- A point with no energy is `energy_unknown`, until a lead enters that.
- A valve with a voltage is `mixed_energy`, until a lead saves it at 0 V. If it's a motor valve, the lead also adds its supply as an electrical point, and a planner adds that step.

`GET /procedures?status=flagged` finds those procedures, and a planner submits each again once it's mended.

The old rules have the kind `any`. Such a rule is judged as a `valve` rule, except that it's undecided for an electrical point unless its condition is false. Its preview shows the points that it holds up. Any `PUT` of it has to name its new `kind`, or is 409 `kind_needed`, and its media and areas have to be listed unless it's being retired.
- If it was written for breakers, save it with an electrical method and the kind `electrical`.
- If it was written for valves, save it with the kind `valve`. **It then no longer applies to any electrical point.**
- If it's meant for both, first add an electrical rule with the same condition, and then save it with the kind `valve`.
