# Notes

## Open questions
None.

## What must always hold
1. No change leaves a circle, or an object with two parents, on any frame, even if two of us publish at the same moment. I'm only refused for one that my change would leave, with all of its attachments active on the same frame, and I'm told exactly those frames.
2. On each frame an object has one ultimate driver, and that's the one I'm told.
3. A plan has every object and frame that its revisions reach, and nothing else. It has each just once, after whatever drives it on that frame. That goes for an edit's plan and a merged one too, and every saved edit's plan can be fetched.
4. The pipeline never misses a change, whether it reads each revision or passes `through` back, even while animators are saving. A plan that it has read never changes.
5. Once the ending of my token has been answered, the token can't be used, even by a request that was still arriving or waiting its turn. So whatever is read after that already has everything that the token will ever save.
6. Nobody can put off the ending of their token by sending more requests.
7. Every token that works belongs to an account in the staff's list, and the list never names the wrong account as having added it or issued its token, even if two of the staff issue one at the same moment.
8. Looking up an account or listing them never shows a token or its hash, and only the staff learn more of an account than its id and name.
9. An edit is saved whole or not at all, and nobody ever sees part of one, even during a crash or someone else's change.
10. A request that asks for a dry run, in its body or its query, never saves anything.

## Other rules

### Shots and attachments
- Everyone with a token sees every shot.
- Shots and their histories are never deleted.
- Frames are whole numbers within a billion of zero. A shot has no range of its own, so a pre-roll or a longer cut needs no change.
- Objects aren't registered. Any name is an object, and one that's attached to nothing is its own driver.
- Names are compared exactly, so "Cup" isn't "cup". They have 1 to 200 bytes, with no ASCII control characters and no space at either end.
- An attachment is accepted or refused whole. If it overlaps another of the same child's, even to the same parent, it's refused as `already_attached`, and circles aren't looked for.
- A new attachment's id is the greater of its revision's number and one more than the highest id that its shot has ever had, so no id is used twice. It keeps its id and its author when it's retimed.
- An edit's reply lists each attachment that it was asked to retime, even one whose frames stay the same.

### Revisions and plans
- The service calls nobody, so the pipeline has to poll.
- A refusal makes no revision, and nor does retiming attachments to the frames that they have. Any other edit makes one, even if no object's parent differs.
- A revised movement has 1 to 100 ranges, in any order.
- An attachment only affects the frames on which it's active. Where a cup rests after it's let go counts as its own movement, so a revision of the hand doesn't reach those frames.
- A plan uses the attachments as its revision left them. Unless that's an edit, it begins with the revised object itself.
- A retiming's revision lists the frames that are gained and those that are lost as separate ranges, even if they touch. Its plan joins them.
- An edit is never refused for the length of its plan.

### Requests
- An edit's body may be up to 512 KiB, which fits 100 items however their names are escaped. Any other may be up to 64 KiB.
- A dry run is worked out afresh each time. If a saved request has used its `Idempotency-Key`, it's refused as `key_reused`.
- For a write, a bare `?` is no query, and `{ }` counts as `{}`. A missing token's 401 and a low role's 403 come before the 400 for a query or an unwanted body, and `key_reused` comes before any bad body's 400.

### Accounts and tokens
- An account can be looked up whether or not it has a token.
- A request for a token ignores its `Idempotency-Key`, so a repeat issues another token and ends the one before.
- An ending doesn't wait for anyone else's change to the account's attachments, or for a request that's waiting for its shot. That request gets 401, whatever it would otherwise have got, unless it runs out of time before its turn and gets a 5xx.
- Someone on the staff whose token is being ended can't get in first by ending their ender's.
- If my token is ended just after a movement of mine is saved, I get 409 `already_done` in place of its plan.
