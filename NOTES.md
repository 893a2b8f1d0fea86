# Notes

## Open questions
None.

## What must always hold
1. Nothing ever follows itself round a circle on any frame, even if two of us publish at the same moment.
2. I'm only refused for a circle if all of its attachments are active on the same frame, and I'm told exactly those frames.
3. On each frame an object has one ultimate driver, and that's the one I'm told.
4. An object is always recomputed after whatever drives it on that frame.
5. A plan has every object and frame that the revision reaches, and none that it can't reach.
6. The pipeline never misses a change, and a plan that it has read never changes.
7. Once my token has been ended, it can't be used, even by a request that was still arriving or waiting its turn.
8. Every token that works belongs to an account in the staff's list, and the list never names the wrong account as having added it or issued its token, even if two of the staff issue one at the same moment.
9. Looking up an account or listing them never shows a token or its hash, and only the staff learn more of an account than its id and name.
10. An edit is saved whole or not at all, and nobody ever sees part of one, even during a crash or someone else's change.
11. An edit never leaves a circle or two parents on a frame, and is never refused for one that it wouldn't leave.
12. An edit's plan has exactly what it changed, each object once on a frame, after whatever now drives it. Every saved edit's plan can be fetched.
13. A merged plan has all the work of the plans that it covers, none of it twice, and nothing else.
14. A pipeline that always passes `through` back misses no revision, even while animators are saving.
15. Whatever I read after a token's ending has been answered already has everything that the token will ever save.
16. Nobody can put off the ending of their token by sending more requests.
17. A request that asks for a dry run, in its body or its query, never saves anything.

## Other rules
- An object follows at most one thing on a frame. There's no blending.
- The pipeline polls, and the service calls nobody.
- No shot is private. Everyone with a token sees every shot.
- Nothing but this program writes to the database.
- Frames are whole numbers within a billion of zero. A shot has no range of its own, so a pre-roll or a longer cut needs no change.
- An attachment only affects the frames on which it's active. Where a cup rests after it's let go counts as its own movement, so a revision of the hand doesn't reach those frames.
- Objects aren't registered. Any name is an object, and one that's attached to nothing is its own driver.
- Names are compared exactly, so "Cup" isn't "cup". They have 1 to 200 bytes, with no ASCII control characters and no space at either end.
- An edit's body may be up to 512 KiB, which fits 100 items however their names are escaped. Any other may be up to 64 KiB.
- An attachment is accepted or refused whole. If it overlaps another of the same child's, even to the same parent, it's refused as `already_attached`, and circles aren't looked for.
- An ending doesn't wait for a request that's waiting for its shot. Someone on the staff whose token is being ended can't get in first by ending their ender's.
- A request that's still waiting for its shot when its token's ending is answered gets 401, whatever it would otherwise have got. Only one that runs out of time before its turn gets a 5xx instead.
- If my token is ended just after a movement of mine is saved, I get 409 `already_done` in place of its plan.
- A plan uses the attachments as its revision left them. Unless that's an edit, it begins with the revised object itself.
- A merged plan is put in order by the attachments as revision `through` left them, even if the shot has moved on since.
- A retiming's revision lists the frames that are gained and those that are lost as separate ranges, even if they touch. Its plan joins them.
- A refusal makes no revision, and nor does retiming attachments to the frames that they have. Any other edit makes one, even if no object's parent differs.
- An edit's reply lists each attachment that it was asked to retime, even one whose frames stay the same.
- A dry run saves nothing, not even its `Idempotency-Key`. It's worked out afresh each time, and the real edit may use the same key. A key that a saved request has used is refused as `key_reused`.
- For a write, a bare `?` is no query, and `{ }` counts as `{}`. A missing token's 401 and a low role's 403 come before the 400 for a query or an unwanted body, and `key_reused` comes before any bad body's 400.
- A new attachment's id is the greater of its revision's number and one more than the highest id that its shot has ever had, so no id is used twice. It keeps its id and its author when it's retimed.
- A shot holds up to 1,000 attachments at a time. An edit is never refused for the length of its plan, which may be longer than any other. A server that's short of memory may refuse some of the longest plans.
- A revised movement has 1 to 100 ranges, in any order.
- Shots and their histories are never deleted.
- Accounts' names needn't be unique, and an account is shown whether or not it has a token.
- The staff's list names only the present token's issuer, and keeps no earlier ones.
- Who added an account never changes. A refused request for a token doesn't change who issued the present one.
- An account or a token that was made by a build from before the list has nobody named for it.
- Ending someone's token doesn't end those that they issued.
