# Notes

## Open questions
- **Can an object follow two things on one frame,** as with a box that's blended between two hands? The spec speaks of what "ultimately drives each object", so we assume one driver, and refuse the second attachment.
- **How does the pipeline want to be told?** We assume that it polls each shot's numbered revisions. The service calls nobody.
- **Are any shots private?** We assume one studio, where everyone with a token sees every shot.
- **Are 1,000 attachments in a shot enough?** A crowd might need more. The quota is there because the longest plan grows with its square, and is sent in one reply. At 1,000 that's up to 139 MB, so a server with 1 GB of memory refuses most of those who ask for such a plan at the same time.
- **Does anything else write to the database?** We assume not. A program that did could change old plans without warning, or leave a circle whose plans fail for good. Database rules against the first halved the rate of writes.
- **Should accounts be listed?** The spec has no accounts, so no route shows them. An animator who's refused only learns the other author's id, and the staff need SQL to find any accounts that someone added before they left.

## What must always hold
1. Nothing ever follows itself round a circle on any frame, even if two of us publish at the same moment.
2. I'm only refused for a circle if all of its attachments are active on the same frame, and I'm told exactly those frames.
3. On each frame an object has one ultimate driver, and that's the one I'm told.
4. An object is always recomputed after whatever drives it on that frame.
5. A plan has every object and frame that the revision reaches, and none that it can't reach.
6. The pipeline never misses a change, and a plan that it has read never changes.
7. Once my token has been ended, it can't be used, even by a request that was still arriving or waiting its turn.

## Other rules
- Frames are whole numbers within a billion of zero. A shot has no range of its own, so a pre-roll or a longer cut needs no change.
- An attachment only affects the frames on which it's active. Where a cup rests after it's let go counts as its own movement, so a revision of the hand doesn't reach those frames.
- Objects aren't registered. Any name is an object, and one that's attached to nothing is its own driver.
- Names are compared exactly, so "Cup" isn't "cup". They have 1 to 200 bytes, with no ASCII control characters and no space at either end.
- An attachment is accepted or refused whole. If it overlaps another of the same child's, even to the same parent, it's refused as `already_attached`, and circles aren't looked for.
- If my token is ended just after a movement of mine is saved, I get 409 `already_done` in place of its plan.
- A plan begins with the revised object itself, and uses the attachments as that revision left them.
- A retiming's revision lists the frames that are gained and those that are lost as separate ranges, even if they touch. Its plan joins them.
- A refusal makes no revision, and nor does retiming an attachment to the frames that it has.
- An attachment's id is the number of the revision that published it. It keeps its id and its author when it's retimed.
- A shot holds up to 1,000 attachments at a time, and a revised movement has 1 to 100 ranges, in any order.
- Shots and their histories are never deleted.
