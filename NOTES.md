# Notes

## Open questions
- **Can an object follow two things on one frame,** as with a box that's blended between two hands? The spec speaks of what "ultimately drives each object", so we assume one driver, and refuse the second attachment.
- **How does the pipeline want to be told?** We assume that it polls each shot's numbered revisions. The service calls nobody.
- **Are any shots private?** We assume one studio, where everyone with a token sees every shot.

## What must always hold
1. Nothing ever follows itself round a circle on any frame, even if two of us publish at the same moment.
2. I'm only refused for a circle if all of its attachments are active on the same frame, and I'm told exactly those frames.
3. On each frame an object has one ultimate driver, and that's the one I'm told.
4. An object is always recomputed after whatever drives it on that frame.
5. A plan has every object and frame that the revision reaches, and none that it can't reach.
6. The pipeline never misses a change, and a plan that it has read never changes.
