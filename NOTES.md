# Notes

## Rules that must always hold
1. Uploading a batch twice creates nothing new, and never undoes a repair or a discard.
2. Temporary ids from different devices never collide.
3. No accepted record points to a held or missing one, or has a bad value.
4. A held record is released as soon as it's valid and everything it refers to has been accepted.
5. A tap is registered once, however many devices record it. It's only recognized as one with the
   same code, or as the tap that that one leads to. An upgrade never makes it be registered again
   from the spelling that registered it.
6. A permanent id, once given, never changes. It leads to exactly one listed entry of its kind,
   however merges and uploads race.
7. A faulty record never costs a worker the rest of the batch, and a `NaN` never costs another
   record.
8. A device learns nothing of another's held records or conflicts.
9. A refused repair, supply, merge or discard changes nothing.
10. A merge takes only the duplicate off the lists, and nothing that's listed points to a merged
    entry.
11. A discard takes away one held record and its conflicts, and nothing else. Even in a race with an
    upload or a repair, it never costs an accepted record, or more conflicts than the coordinator
    agreed to lose.
12. A backlog that the service has taken within its quota can always be ranked, repaired and
    released, however large its records first were.

## Other rules

### Values
- A name or a district is one line of 1 to 200 characters, and is trimmed. It needs a letter or a
  decimal digit, of any script, and Hangul's blank fillers don't count as letters.
- `households` is any JSON number whose exact value is whole and from 0 to 100,000, such as 42.0 or
  4.2e1, and is listed as an integer. `notes` has up to 2,000 characters.
- Broken UTF-8, or half a surrogate pair, is read as U+FFFD. That's a bad value in a name or a
  district, and is kept in `notes`.
- A position is kept to six places, and has to be within 26.3 to 30.5 north and 80 to 88.3 east.
- An inspection's date is from 2000 to the day, in Nepal, when it was uploaded or last repaired. So
  a future date doesn't turn good by waiting, but a later repair with no changes confirms it.
- A code has 1 to 32 letters and digits. Any run of spaces and hyphens between two digits counts as
  one hyphen, which /taps shows. Elsewhere they don't count, and never toward the 32. Case doesn't
  count either, and Devanagari digits equal ASCII ones.
- A reference to the wrong kind of record, or to an unknown permanent id, is a problem of the record
  that has it.
- Fields that the service doesn't know are kept with the record, and are otherwise ignored.

### Batches
- A bare `NaN`, `Infinity` or `-Infinity` is read as `null` wherever a value may stand, and is stored
  as that, but only in a batch. A batch that's broken in any other way is refused whole. The error
  says that it isn't JSON, and quotes up to 20 characters on each side of the break.
- A record is rejected if it has no usable temporary id, repeats a member, is nested over about 100
  levels, or is over 64 KiB.
- A repeat may differ in spacing and in the order of its members, but 28 and 28.0 are a conflict.
- A device's quota is 20,000 held records, of 16 MiB in all as they now are. If a batch would go over
  that, its new records that would be held are rejected, and its sound ones are still accepted. A
  repair or a supply is only held to the 16 MiB, by what's left after all that it would release, and
  its other refusals come first.
- `released` lists parents before children, and each kind in the order in which it arrived. A merge
  releases whatever it makes valid, and that order runs across all devices.

### Taps
- The first tap to be accepted has its code, and of those accepted together, the first that was
  uploaded.
- A recognized tap waits for its own parents like any record, and changes nothing in the registered
  tap, even if it names another village or system.
- Whether a conflict holds a tap's inspections goes by the two codes alone, and the stored tap's is
  as last repaired. An inspection's problem is in `tap`, and names the stored code and the first
  that differs. Any repair clears that, and nothing else does.

### Repairs, supplies and discards
- A repair is saved even if problems remain. Repairing an accepted record gets 409.
- A supply gets 409 `not_missing` if the record has arrived, then `not_awaited` if no held record of
  that device refers to it, and then `wrong_kind` if its kind is valid but none refers to it as that
  kind. Otherwise it gets 400 if it would have any problem of its own, with each as
  `field: what's wrong` in the `error`. It may still wait for its own parents.
- A discard is refused with 400 unless `conflicts` is left out or is an integer from 0 to 2^63 - 1,
  and then with 404, `already_accepted` and `has_conflicts`, in that order.
- What a device had sent under a discarded record's temporary id isn't kept as a conflict with a
  later record. It's a `repeat`, and isn't rejected, if a coordinator has since supplied just that.
- A supplied record that's discarded doesn't shut out the device's own copy, unless that had already
  arrived. One that was supplied before discards existed counts as sent by the device.
- A retry under the same idempotency key lists all that the repair, supply or merge first released,
  and shows each record, and a merge's `into`, as it is now. A discard's retry gets 204. Once a
  record is discarded, a retry of its repair or supply gets 404, even if another record has its
  temporary id, and so does the first request if the discard comes before its reply is made.

### The ranking
- It's by `frees`, then `blocks`, and then device and temporary id. It supposes that a repair mends
  all of the record's own problems and keeps its kind, and that a supplied record's parents are
  accepted. `blocks` leaves out a record that refers to it as the wrong kind.
- A record whose kind can't be read refers to nothing until that's repaired. So its parents can't be
  supplied for it, and their `blocks` leave it out. The ranking takes it as the best kind that
  others need, and it frees nothing if it would then wait for a parent. If nothing needs it, any
  parent that it names counts.

### Merges
- A merge is decided by the first of these that applies:
  1. `into` is absent or isn't an id, or the body has another field: 400.
  2. Either id was never registered as that kind, or `:id` isn't an id: 404.
  3. The duplicate is already merged: 200 with nothing released if both ids lead to one entry, and
     otherwise 409 `already_merged`.
  4. `into` leads to the duplicate: 409 `same_entry`.
  5. The duplicate and the kept tap aren't near, as recognition judges it: 409 `too_far`.
- The kept entry's values and parents stand. Systems of different villages may be merged, and their
  taps stay in their own villages.
- A merged tap's code stays taken. A record with that code is judged against the kept tap's
  position, and is recognized with the kept tap's id. Problems and the ranking follow this too.
- /duplicates goes by where ids now lead. Only the case of A to Z is ignored, in a name and in a
  district. Villages come before systems, then `same_name` before `shared_tap`, and then the order
  is by `ids`.

### Upgrades
- Upgrading from when no hyphen counted gives each tap the code of its registering record, as last
  repaired.
- What an upgrade makes valid, and whatever that frees, is accepted together, across all devices.
