# Reviews

## 2027-01-09, at e202a8f
Tried on the built program and a real Postgres:
- Odd JSON in batches and repairs: deep nesting, broken UTF-8, half surrogates, NUL, huge numbers
  and repeated members. Values at their limits, bad queries, strangers and replaced tokens.
- Discards with conflicts, supplies, the quota and reused idempotency keys.
- Twelve callers making 40,000 random requests of two copies, which were killed in turn. No accepted
  record was lost or changed its id, and sending all 14,000 batches again created nothing.
- Size: 60 devices with full backlogs (/repairs took 6 to 7 s), 40 full batches at once (19 s), full
  quotas of 64 KiB records, and stale table statistics.

Upgrades from older builds, and keys over a day old, weren't tried.

### Bug: a backlog that's within its quota can't be released after large records are repaired
It takes about 2,000 repairs of very large records, so it's unlikely soon.

**Input.** On an empty database, with one device, do this 61 times, with new temporary ids each time:
1. Upload 60 of `{"temp_id": "s…", "kind": "water_system", "name": "", "source": "spring",
   "village": {"temp_id": "v"}, "photo": "…"}`, where `photo` has 65,000 characters.
2. Repair each with `{"photo": null, "name": "a"}`. It gets 200, and still waits for `v`.

Nothing is rejected, and 3,660 records are held. Then upload the sound village `v`, or supply it.

**Right answer.** `v` is accepted and releases all 3,660. They're valid, the service took them all
under its quota, and SPEC.md says that a held record is released as soon as its parents are accepted.
/repairs itself says that supplying `v` frees 3,661.

**What it did.** The upload and the supply each got 500, "this needs more than a request's memory
limit of 268435456 bytes", and nothing was released. The upload failed again after a restart. Another
batch of 60 as in step 1 also got that 500. Discarding sound records was the only way out that I
found: the upload of `v` still failed with 2,040 held, and worked with 1,980.

### For the owner to decide
README.md or NOTES.md names each of these, and each can hurt a user. The worst is first.

1. **A discard can lose the real record.** A device uploads the inspection `i1` with the condition
   `test`, which is held. The worker corrects it to `broken` and uploads it, which is a conflict. The
   coordinator sees only the junk in /repairs and on the record's page, and discards it. That deletes
   the correction too. Sent again, it's rejected with "a coordinator discarded it, so don't send it
   again", though the ticket says that the real thing is `new`. NOTES.md's open question says that a
   coordinator can supply it, but that got 409 `not_awaited`, as it will for any inspection. The
   device's own copy of a wrongly supplied parent is shut out in the same way. Should a discarded
   record's conflicts be let in again, or should a discard warn of them?
2. **A reused temporary id puts work on the wrong tap.** A device that has the accepted tap `t` (K1)
   uploads another tap as `t` (K99, 111 km away), with an inspection of `t`. The tap is a conflict,
   but the inspection is accepted for K1, and can't be changed or removed. Should a record be held
   if its parent in the same batch is a conflict?
3. **A tap at the wrong place keeps its code for good.** K3 is accepted with latitude 28.1, a slip
   for 28.0. Another device's true K3 is then held, with its inspection, and only a false position or
   code would let it in. Should a coordinator be able to correct an accepted tap?
4. **Merges can carry a code away from its own tap.** M1, M2 and M3 stand in a line, 89 m apart.
   Merging M1 into M2, and M2 into M3, both succeed. A record of M1 at its registered position is then
   held as too far away, and no merge can be undone. Should a merge also check the taps that already
   lead to the duplicate?
