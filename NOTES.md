# Notes

## Open questions
- **What makes two taps the same?** The spec doesn't say. Here it's the code on the tap's plate, at
  about the same place. If taps in the field have no codes, this needs another rule.
- **Can an accepted record be corrected?** The spec only speaks of repairing held ones, so an
  accepted record is final.

## Rules that must always hold
1. Uploading a batch twice creates nothing new, and never undoes a repair.
2. Temporary ids from different devices never collide.
3. No accepted record points to a held or missing one, or has a bad value.
4. A held record is released as soon as it's valid and everything it refers to has been accepted.
5. A tap is registered once, however many devices record it.
6. A permanent id, once given, never changes.
7. A faulty record never costs a worker the rest of the batch.
