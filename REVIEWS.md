# Reviews

## 2027-01-09, at e202a8f
Tried on the built program and a real Postgres:
- Odd JSON in batches and repairs: deep nesting, broken UTF-8, half surrogates, NUL, huge numbers
  and repeated members. Values at their limits, bad queries, strangers and replaced tokens.
- Discards with conflicts, supplies, the quota and reused idempotency keys.
- Twelve callers making 40,000 random requests of two copies, which were killed in turn. No accepted
  record was lost or changed its id, and sending all 14,000 batches again created nothing.
- Size: 60 devices with full backlogs (/repairs took 6 to 7 s), 40 full batches at once (19 s), full
  quotas of 64 KiB records, and stale table statistics.

Upgrades from older builds, and keys over a day old, weren't tried.

### Bug: a backlog that's within its quota can't be released after large records are repaired
It takes about 2,000 repairs of very large records, so it's unlikely soon.

**Input.** On an empty database, with one device, do this 61 times, with new temporary ids each time:
1. Upload 60 of `{"temp_id": "s…", "kind": "water_system", "name": "", "source": "spring",
   "village": {"temp_id": "v"}, "photo": "…"}`, where `photo` has 65,000 characters.
2. Repair each with `{"photo": null, "name": "a"}`. It gets 200, and still waits for `v`.

Nothing is rejected, and 3,660 records are held. Then upload the sound village `v`, or supply it.

**Right answer.** `v` is accepted and releases all 3,660. They're valid, the service took them all
under its quota, and SPEC.md says that a held record is released as soon as its parents are accepted.
/repairs itself says that supplying `v` frees 3,661.

**What it did.** The upload and the supply each got 500, "this needs more than a request's memory
limit of 268435456 bytes", and nothing was released. The upload failed again after a restart. Another
batch of 60 as in step 1 also got that 500. Discarding sound records was the only way out that I
found: the upload of `v` still failed with 2,040 held, and worked with 1,980.

### For the owner to decide
README.md or NOTES.md names each of these, and each can hurt a user. The worst is first.

1. **A discard can lose the real record.** A device uploads the inspection `i1` with the condition
   `test`, which is held. The worker corrects it to `broken` and uploads it, which is a conflict. The
   coordinator sees only the junk in /repairs and on the record's page, and discards it. That deletes
   the correction too. Sent again, it's rejected with "a coordinator discarded it, so don't send it
   again", though the ticket says that the real thing is `new`. NOTES.md's open question says that a
   coordinator can supply it, but that got 409 `not_awaited`, as it will for any inspection. The
   device's own copy of a wrongly supplied parent is shut out in the same way. Should a discarded
   record's conflicts be let in again, or should a discard warn of them?
2. **A reused temporary id puts work on the wrong tap.** A device that has the accepted tap `t` (K1)
   uploads another tap as `t` (K99, 111 km away), with an inspection of `t`. The tap is a conflict,
   but the inspection is accepted for K1, and can't be changed or removed. Should a record be held
   if its parent in the same batch is a conflict?
3. **A tap at the wrong place keeps its code for good.** K3 is accepted with latitude 28.1, a slip
   for 28.0. Another device's true K3 is then held, with its inspection, and only a false position or
   code would let it in. Should a coordinator be able to correct an accepted tap?
4. **Merges can carry a code away from its own tap.** M1, M2 and M3 stand in a line, 89 m apart.
   Merging M1 into M2, and M2 into M3, both succeed. A record of M1 at its registered position is then
   held as too far away, and no merge can be undone. Should a merge also check the taps that already
   lead to the duplicate?

## 2027-01-09, at 29554bf
This looks where the review above didn't. Tried on the built program and a real Postgres:
- Upgrades from the builds at 026c80a and 0bc7111, straight and by way of a812b30 and 8e50382, with
  odd codes and odd text. No id changed, nothing ready stayed held, and every old batch was a repeat.
  One upgrade of 800,000 records was killed partway, and the next start finished it in 10 s.
- Keys of 23 and 25 hours, aged in the database, and keys from older builds. A repair's key from
  026c80a gets 409 `already_done`, and the later builds' keys list what was released.
- Database connections killed during uploads and repairs, a dump and restore, an upload cut short,
  40 uploads that each took two minutes to arrive, and 2,000 races of a discard with a repair and its
  retry. Nothing was lost or doubled.
- Full backlogs after Postgres had planned for tiny tables, the lists and merges at 800,000 records,
  records full of numbers or members, each depth of nesting near the limit, and pages of one item.

Two things come from the server library's limits. A copy that was frozen during its turn held up the
other copy's upload for all 40 s. A page of 100 conflicts with 32,000 numbers each got 500 once in 24
tries, for its CPU time.

### Bug: repairs can take a backlog far over its quota, and it then can't be released
It ends like the bug above, but here the repairs make small records large. It's as unlikely.

**Input.** On an empty database, with one device:
1. Upload 2,500 of `{"temp_id": "s…", "kind": "water_system", "name": "", "source": "spring",
   "village": {"temp_id": "v"}}`.
2. Repair each with `{"name": "a", "photo": "…"}`, where `photo` has 65,000 characters.
3. Upload the sound village `v`, or supply it.

**Right answer.** NOTES.md allows a device 16 MiB of held records, so a repair that goes over that
could be refused. If they're all saved, `v` has to release all 2,500, by rule 4.

**What it did.** Every repair got 200, which left 155 MiB held, and /repairs said that supplying `v`
frees 2,501. The upload and the supply each got 500, "this needs more than a request's memory limit
of 268435456 bytes". The upload failed again after a restart.

### For the owner to decide
These are besides the four above, and the worst is first. README.md or NOTES.md names all but 4.

1. **Supplying a parent that's only late shuts out the real one.** The inspection `i9` arrives before
   its tap `t9`, and /repairs advises supplying `t9`. The coordinator supplies it as K9. The next
   batch has the real `t9`, which is K90, 22 km away. That's only a conflict, so K90 isn't
   registered, and the inspection stays with K9 for good. Batches may come in any order, and nothing
   tells a late parent from a lost one. Should the device's own copy be able to replace what was
   supplied?
2. **A correction to an accepted record can't be applied.** An inspection is accepted as `working`,
   and the worker sends it again as `broken`. That's a conflict, and a repair gets 409
   `already_accepted`, so the wrong condition stays. Should a coordinator be able to adopt a conflict?
3. **One stray character costs the whole batch, on every try.** An inspection's `notes` had a line
   break that the app hadn't escaped. The batch got 400, and its sound village was refused with it.
   No coordinator can see or repair that. Should such a record be rejected alone?
4. **A whole number written as `42.0` is held.** A village with `"households": 42.0` is held, with
   its water system, for "must be a whole number from 0 to 100000". Repairing it to `42` releases
   both. An app that keeps the count as a float, as one that sends `NaN` for it does, may write every
   count that way. Should 42.0 count as 42?
5. **A tap that was wrongly recognized before hyphens counted goes on taking inspections.** An old
   build took W11-2 for W1-12. After the upgrade, and with W11-2 registered in the same batch, that
   device's new inspection of its old record was still accepted for W1-12. Should such records be
   listed?
6. **A full backlog keeps out the faulty parent that it waits for.** 20,000 held records wait for
   `v`, which then arrives with no district. It's rejected with "send it again after some repairs",
   but there's nothing to repair. The coordinator can only supply `v`, without seeing what was sent.
   Should an awaited parent be let in over the quota?
7. **A discard that's retried after a day takes the real record.** The worker had since recorded
   Ghandruk, with no district, under that temporary id. The retry deleted it, and sent again it was
   rejected for good. The ticket gives no time limit. Should a discard's key last longer?
