# Uploads From the Field

Field workers in Nepal spend days offline, recording villages, water systems, taps and inspections
under temporary ids. This HTTP service takes those records in batches, in any order and as often as
a device sends them, and keeps them in Postgres.

A sound record is *accepted* and gets a permanent id. A faulty one is *held*, along with everything
that depends on it, until a coordinator repairs it. A coordinator can also ask which repair would
free the most work, supply a parent that never arrived, discard junk, and merge what was registered
twice.

## Try it
You need Stet, Postgres 14 or later, `openssl`, and `curl` 7.82 or later. Paste this into bash, in
the project's folder. It starts the server on a new development database, adds a device, uploads a
batch whose village has no district, repairs that, and stops the server.

    stet build
    export ADMIN_TOKEN=$(openssl rand -hex 16)
    DATA=$(mktemp -d) kit/bin/with-database tmp/main > server.log 2>&1 &
    curl -sf -o /dev/null --retry 60 --retry-delay 1 --retry-all-errors 127.0.0.1:8080/healthz

    api() { curl -s -w '\n' "127.0.0.1:8080$2" -H "Authorization: Bearer $1" "${@:3}"; }
    api $ADMIN_TOKEN /accounts --json '{"name": "Maya, phone 1", "role": "device"}'
    PHONE=$(api $ADMIN_TOKEN /accounts/2/token -X POST | cut -d'"' -f4)

    api $PHONE /batches --json '{"records": [
      {"temp_id": "s1", "kind": "water_system", "name": "Upper spring", "source": "spring",
       "village": {"temp_id": "v1"}},
      {"temp_id": "v1", "kind": "village", "name": "Sikles"}]}'
    api $ADMIN_TOKEN /repairs
    api $ADMIN_TOKEN /devices/2/records/v1 -X PATCH --json '{"district": "Kaski"}'

    kill $!

After the build's own lines, it prints four replies, which are wrapped here. The first is the
device's account number.

    {"id":2}

The second is the batch's receipt. The village is held for its problem, and the water system waits
for the village.

    {"records":[
      {"upload":"new","device_id":2,"temp_id":"s1","kind":"water_system","status":"held",
       "merged_into":null,"recognized":false,"problems":[],
       "waiting_for":[{"temp_id":"v1","kind":"village","state":"held"}]},
      {"upload":"new","device_id":2,"temp_id":"v1","kind":"village","status":"held",
       "merged_into":null,"recognized":false,"problems":[{"field":"district",
       "message":"must be one line of 1 to 200 whole characters, with a letter or a digit"}],
       "waiting_for":[]}],
     "rejected":[],"released":[]}

The third says that repairing the village would free two records.

    {"items":[{"device_id":2,"temp_id":"v1","kind":"village","action":"repair","frees":2,"blocks":1,
      "problems":[{"field":"district",
      "message":"must be one line of 1 to 200 whole characters, with a letter or a digit"}]}]}

The last shows that the repair released both. Your permanent ids will be different.

    {"record":
      {"device_id":2,"temp_id":"v1","kind":"village","status":"accepted",
       "id":"4e2d4486-f370-47a6-a150-a68a776dbc7a",
       "merged_into":null,"recognized":false,"problems":[],"waiting_for":[]},
     "released":[
      {"device_id":2,"temp_id":"v1","kind":"village","status":"accepted",
       "id":"4e2d4486-f370-47a6-a150-a68a776dbc7a",
       "merged_into":null,"recognized":false,"problems":[],"waiting_for":[]},
      {"device_id":2,"temp_id":"s1","kind":"water_system","status":"accepted",
       "id":"db5f5eec-76f5-4ac1-8dd0-e419233f85cb",
       "merged_into":null,"recognized":false,"problems":[],"waiting_for":[]}]}

## Running it on your own database
Set DATABASE_URL, and the service makes its own tables there. ADMIN_TOKEN is the first coordinator's
token, and needs at least 16 bytes.

    DATABASE_URL=postgres://localhost/survey ADMIN_TOKEN=… tmp/main

It listens on 127.0.0.1:8080, unless you set HOST or PORT. Set HOSTS to its public names. Any number
of copies can share the database. **Each installation of the app needs its own account,** since
that's what keeps its temporary ids apart.

To upgrade, stop the running copies before you start the newer build. Some migrations rewrite a
table, and some shut out older builds, which then won't start, and fail every upload and repair if
they're still running. Before the new build listens, it releases whatever has become valid, such as
a tap that was only held for a hyphen in its code, or a village with `households` of 42.0.

## Records
Each record has a `kind`, and a `temp_id` of 1 to 100 ASCII letters, digits, `-`, `_` or `:`.
NOTES.md gives the limits on its values, and the finer rules of everything below.

| Kind | Values | Refers to |
|-|-|-|
| `village` | `name`, `district`, optional `households` | |
| `water_system` | `name`, `source` (spring, stream, well, borehole or rainwater) | `village` |
| `tap` | `code` on its plate, `latitude` and `longitude` in Nepal | `village`, `water_system` |
| `inspection` | `inspected_on` (as 2027-01-08), `condition` (working, leaking, dry or broken), optional `notes` | `tap` |

A reference is `{"temp_id": "v1"}` for the same device's record, or `{"id": "…"}` for any permanent
id. A tap with a registered code is `recognized` and gets that tap's id, if it's within about 100 m
of it. Otherwise it's held.

In a reply, a held record has its `problems` and the parents that it's `waiting_for`, and an accepted
one has its `id`. A record's own page also has its `content`, what was first `sent`, and the number
of its `conflicts`.

## Routes
| Route | Who | What it does |
|-|-|-|
| `POST /batches` | device | Uploads a batch |
| `GET /records?status=&device_id=` | both | Lists records |
| `GET /devices/:id/records/:temp_id` | both | Shows one record |
| `GET /conflicts` | coordinator | Lists conflicts |
| `GET /repairs?device_id=&limit=` | coordinator | Ranks what to repair or supply |
| `PATCH /devices/:id/records/:temp_id` | coordinator | Repairs a held record |
| `POST /devices/:id/records/:temp_id` | coordinator | Supplies a missing parent |
| `DELETE /devices/:id/records/:temp_id?conflicts=` | coordinator | Discards a held record |
| `GET /villages`, `/water-systems?village_id=`, `/taps?village_id=`, `/inspections?tap_id=` | both | List what's been accepted |
| `GET /duplicates` | coordinator | Suggests what to merge |
| `POST /villages/:id/merge`, `/water-systems/:id/merge`, `/taps/:id/merge` | coordinator | Merge a duplicate |
| `GET /merges` | both | Lists merges |
| `POST /accounts` | coordinator | Adds a `device` or a `coordinator` |
| `POST /accounts/:id/token` | coordinator | Replaces an account's token |

A device sees only its own records. Lists other than /repairs come in pages, so pass a page's `next`
as `after`. To retry a repair, a supply or a merge and still see what it released, send an
`idempotency-key` header. Send one with a discard too, so that a retry spares any record that has
taken its temporary id. A key lasts a day.

### Uploading
A batch has up to 5,000 `records` in 4 MiB. Its receipt has those `records`, the earlier ones that
they `released`, and the `index` and `reason` of any that were `rejected` and not stored. Each
record's `upload` is `new`, `repeat` or `conflict`. A conflict is other content under a temporary id
that's in use. It's kept for a coordinator to read, and the first record stands.

If a batch reuses a tap's temporary id for a tap with another code, its new inspections of that id
are held, with a problem that names both codes. Repair each with `{}` to accept it for the first tap,
or point its `tap` at the other.

### Repairing and supplying
/repairs ranks the faulty records, whose `action` is `repair`, and the missing parents, whose
`action` is `supply`. `frees` counts what that change alone would let in, itself included, and
`blocks` counts all that depends on it. It lists the best 20, unless `limit` asks for 1 to 500.

A repair sets the fields in its body, and removes those that are null. A supply's body is the whole
parent, which has to be of a kind that's awaited, and have no problem of its own. Both list all that
they `released`. Either gets 409 `over_quota` if it would add to the device's held records and leave
them over 16 MiB.

### Discarding
A discard deletes a held record and its conflicts, frees its temporary id, and gets 204. What refers
to that record then waits for it as `missing`. The discard gets 409 if the record has been accepted.
It gets 409 `has_conflicts` if the record has more than the `conflicts` that you agree to lose, which
is 0 if you leave it out.

**Before you discard a record that has conflicts, read /conflicts.** One of them may be the worker's
correction, and once it's discarded it's rejected for good. Copy a true correction into a repair.

### Merging
/duplicates suggests villages or systems to merge, each with a `kind`, a `reason` and sorted `ids`.
The reason `same_name` covers all the villages with one name and district, or the systems with one
name and village. The reason `shared_tap` is for a pair where an accepted tap record names one, and
its tap is under the other.

A merge takes `{"into": "…"}`, and merges the duplicate `:id` into that entry. Two taps have to be
within about 100 m. The reply has the `id`, the kept entry's id as `into`, and what was `released`.

A merged entry leaves its list, and what was under it is listed under the kept one. Its id *leads
to* the kept entry, through any later merge, so in a filter, in `into` or in any reference, it means
the kept one. A record keeps its `id`, and its `merged_into` is where that now leads if it's merged,
or else null. /merges lists each merged `id`, oldest merge first, with its `kind`, `merged_by`,
`merged_at`, and where it now leads as `into`.

## Limits
- A tap needs a code, typed as on its plate, so K1 and K01 are two taps.
- An accepted record is final, even a tap at the wrong place, or a name that only an older build
  would have accepted.
- Villages and systems aren't recognized, so two devices that each record one register two, unless
  one uses the other's permanent id. /duplicates misses two that differ in name and share no tap,
  and never suggests taps.
- A merge can't be undone, and inspections can't be merged.
- A chain of merges can take a code over 100 m from its own tap, and a record of it at that tap is
  then held.
- A merge of taps looks again at every device that has a held tap, and uploads wait meanwhile.
- A record that was wrongly recognized before hyphens counted, as W11-2 for W1-12, stays with that
  tap, and so do its inspections. Nothing lists such records. The next new record of W11-2 registers
  a tap of its own.
- The first content under a temporary id stands, and references mean that. Later content is only
  kept as a conflict, so an app must never reuse one, unless its record has been discarded.
- Only a conflict between two taps' valid codes holds anything, and only the new inspections in its
  own batch. An inspection in an earlier or a later batch is accepted for the first tap. A conflict
  for a village or a system holds nothing under it.
- Supplying a parent that's only late shuts out the real one, which is then just a conflict.
- A backlog that has filled its quota rejects the faulty parent that it waits for, so that parent
  has to be supplied.
- A discard can't be undone. If the device sends that record or one of its conflicts again,
  unchanged, it's `rejected`, so that a repeated batch doesn't bring it back. Other content is `new`.
- A discard that's retried after a day is a new discard, and takes whatever held record has that
  temporary id.
- The ranking doesn't guess that a valid kind is wrong. A water system that was sent as a `village`
  is ranked as a village.
- Conflicts and accepted records have no quota, so one device can fill the disk. Uploads wait while
  a discard deletes its record's conflicts, and a digest of each is kept for good.
- ADMIN_TOKEN works until the setting changes, even if account 1's token is replaced.

## What's proved, and what's tested
`stet prove --thorough` checks the proofs, and `stet test --thorough --scripts` runs the tests.

The proofs cover what the service decides, and the order of its steps. They stop short of the SQL
and the code around it, so they take whatever was loaded as right. Finding records, parents and taps,
following a merged id, and saving just what was decided are only tested, apart from what the database
checks. Changes take turns by one lock. It's proved that they ask for it, and only tested that it
keeps them apart.

**Proved of reading a record,** for any JSON:
- A record with no problems has the values of its kind, and a reference to each parent that its kind
  needs. Its name, district, households, notes and date are within the limits in NOTES.md.
- A reference means the id that's written in its field, and never another device's temporary id.

That a good value is read as good, and as what was sent, is only tested. So are trimming, the
spelling of codes, and which day counts as today.

**Proved of accepting and holding:**
- A record is accepted only if it has no problem, and each parent that its kind needs is accepted as
  the right kind. Every record that meets that is accepted, in whatever order they're listed.
- Accepting a record gives it an id, and leaves its content alone. What was accepted keeps its id.
- Accepted taps with one code get one id. A tap that isn't near the one that has its code is held,
  and a held tap doesn't take a code.
- A record that can't be accepted always has a reason to show. That it's the right one is only
  tested.
- An inspection that's marked as coming with two taps' codes isn't accepted. Marking it, and that
  only a repair clears the mark, are only tested.
- A batch's record doesn't count as new if its temporary id is in use, or if the same content was
  discarded. Every other temporary id gets one new record. That it's the first in the batch, and
  that the upload then stores just those, quota allowing, is only tested.

"Near" is about 100 m, which is only tested. It's proved that near taps are under 0.0011° apart in
latitude and in longitude.

**Proved of a merge:**
- It asks for the lock before it looks up its two ids.
- It only merges the entry that was named, and only if that isn't merged already. It goes into the
  entry that `into` leads to, and never into itself. Two taps have to be near, by the positions that
  were loaded for them.
- The choice among merging, a repeat and the three 409s follows NOTES.md. That a merge which is
  allowed is then made, and the reply to each choice, are only tested.
- After a merge of taps, the held records of each device that has a held tap are judged again.

**Proved of a discard:** it asks to delete the record that was named and no other, and never succeeds
without asking. It only asks once it has counted that record's conflicts in the same turn, and found
no more than were agreed. The count, and that just that record and its conflicts go, are only tested.

**Proved of a repair or a supply:** saving one only succeeds after a check of the quota, which fails
just if it's given a total that's over 16 MiB and has grown. That it's given the device's totals from
before and after, and that a refusal undoes the change, are only tested.

**Proved of every route,** including any that's added later:
- Only the ten functions that src/main.stet lists write to the service's tables.
- Those that store, change or delete a record or a conflict, or merge an entry, only run once the
  lock has been asked for. An upgrade asks for it too, before it accepts anything.
- A record is only discarded in a transaction that has looked it up and found it held.
- After a record is stored or repaired, all of that device's held records are judged again.

**Checked of every statement:** nothing changes what was first `sent`, so accepting or repairing a
record keeps it. The guard is that `sent` is one of the table's fixed columns, in src/access.stet.
`stet test` refuses any update or upsert in the program that sets such a column, whether or not a
test sends it, and a claim keeps `sent` on that list. Postgres itself only protects it once the
record is accepted.

**Checked by the database on every write:**
- An accepted record's id is in the registry, as its kind. No other record has that id, unless it's
  a tap that was recognized.
- A registered row only points to registered rows, and is never changed. It can't be deleted while a
  record has its id.
- An accepted record is never changed or deleted, and a repaired one is only deleted once it's been
  marked as discarded.
- A tap's code is registered once, and a device's temporary id names one record.
- A merged id leads to one registered entry of its kind, which isn't merged. A merge is never
  deleted.

**Everything else is only tested.**
- For a batch, it's only tested that one record or a `NaN` can't spoil it, and that a repeat is told
  from a conflict.
- For a backlog, the quotas, the ranking, the refusal of a supplied parent, and that it fits in memory
  are only tested.
- So are what replies and retries show, what the lists show after a merge or a discard, the suggested
  duplicates, and what an upgrade respells and releases.
- So are who may call what, and that a device can't tell what another has held.

**The tests** go about that in these ways:
- They compare the server with a plain model after each of many random uploads, repairs, supplied
  parents, merges and discards, including what's released, the lists, the suggestions and the whole
  ranking.
- They check the saved tables against rules 3 to 6 of NOTES.md after each of those steps, and at the
  end of every scene that only uses routes, including a search that makes up requests for them.
- They try every short spelling of a code, many of each count, and every short mix of `NaN`, quotes
  and brackets in a batch.
- They race callers, inject crashes and lost replies, and run two real copies at the limits.
- They draw uploads, repairs and supplies at the edge of the quota, and rank and release full
  backlogs whose records were all first sent at the largest size. slow/removed_photos.py gets to
  such a backlog by repairs alone, and is run by hand.
- They time the ranking of a full backlog from a device that's newer than the table's statistics,
  and the finding and merging of two villages that share 20,000 taps. Those scripts need `psql`.

## Speed
On four cores, ranking 20,000 held records took 0.2 s, and a repair that released them all took
under 2 s. With 20,000 shared taps, /duplicates and a merge of villages each took under 0.1 s. A
merge of taps took 0.1 s for each device with a full backlog, and 11 s to release 300,000 records.
A discard from a full backlog took 5 ms, and one with 300,000 conflicts took 6 s.
Checking a batch's inspections against 2,500 of the largest taps took 3 s.
