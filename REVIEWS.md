# Reviews

## 2027-01-08, at 02c3113

**No bug was found.** Three things are left for the owner to decide.

### What was tried
All of it was over HTTP, on one or two built servers and a real database.

- **Right answers.** 60 random histories of 250 turns were compared with a newly written model that looks at one frame at a time. That covered refusals, dry runs, drivers, each revision's plan and 9,232 merged plans, with frames at both limits. All agreed.
- **Odd input.** Odd names, empty, repeated and huge query values, and misspelled, null or repeated JSON fields.
- **Strangers and repeats.** Another's attachment or key, a lower role, no token, and 20 copies of one keyed request at once. A token that was ended while its write was waiting for a shot or an account was refused each time.
- **Races and restarts.** Up to 200 writers on one shot, and dropped database connections. A server was killed 12 times while eight writers retried 960 changes, and a pipeline that passed `through` back got all their work just once.
- **Size.** Eight large backlogs, of deep, wide and finely cut shapes, each took at most 1.2 s and 28 MB on a server that had 128 MB. The longest edit's plan and dry run matched README.md's figures. Up to 32 callers at once got a whole plan or the refusal that README.md gives, and no server died. A slow reader got all 137 MB in 88 s.

### For the owner to decide
1. **A busy account can hold off the ending of its own token.** An animator keeps 128 connections busy, each retiming 100 attachments by edits in a shot of its own. Staff send `POST /accounts/:id/token` for that animator. In 27 tries on one server it took from 0.01 to 17 s, typically 8 s, and up to 1,700 more edits were saved meanwhile. Ending another account's token under the same load took at most 0.23 s. With 8 connections it took under 1 s. It always succeeded in the end, and the token was refused from then on, so rule 7 holds. Is that wait acceptable for stopping a runaway script, or someone who's been dismissed?
2. **A download goes on for a while after its token is ended.** A slow reader's token was ended 3 s into a long plan, and the connection was cut 23 s later. The server library looks again every 30 s, and the plan was worked out while the token stood. Does rule 7 have to cover a reply that's already being sent?
3. **A merged plan silently leaves out a circle that another program wrote.** Publish cup to hand 1–9, insert hand to cup 5–5 straight into the database, and move the hand on 1–9. `GET …/revisions/2` gets 500, as README.md said. But `GET …/plan?after=1` gets 200 with `through` 2, and has the hand and the cup on 1–4 and 6–9 only. Withdrawing the inserted attachment does bring frame 5 into the next plan. This isn't counted as a bug, since NOTES.md says that nothing else writes to the database. Should it fail too?

## 2027-01-08, at 136cd16

**One bug was found.** This review looked where the last one didn't.

### Bug: a request that's under way can still use a token that has been ended
Rule 7 of NOTES.md says that an ended token can't be used, "even by a request that was still arriving or waiting its turn". So once the ending has been answered, each request below should get 401 and save nothing. The worst case is first.

**a. Someone on the staff who's been dismissed gets a new staff token that works.** This takes nothing but HTTP.

1. Add a staff account A with a token, then 420 other accounts, and then 60 staff accounts with no tokens.
2. Keep the server busy. In a shot, c1 follows c0, c2 follows c1, and so on to c499, all on 1–1000, and c0 follows a crane on each even frame from 2 to 1000. Eight connections keep asking for `drivers?object=c499&first=1&last=1000`.
3. With A's token, send `POST /accounts/:id/token` for each of the 60 in turn.
4. Meanwhile, as the admin, send `POST /accounts/A/token`. Wait for its 201, and only then read `GET /accounts`.

The list showed one of the 60 with `has_token` false. Then A's request for it got 201, its token got 200 from the staff's `GET /accounts`, and the list changed to `has_token` true and `token_issued_by` A. That happened in 2 of 40 tries on one server, and in 5 of 40 with the admin on a second. It also happened when another of the staff ended the token. The late replies that were timed came within 30 ms, so step 6 of README.md's "When someone leaves" would probably catch it, but nothing bounds that wait.

To see it every time, let X be the last of those accounts. In psql, run `begin; select 1 from account where id = X for key share;`. Send `POST /accounts/X/token` with A's token, which waits. End that token as the admin, see it get 401 from `GET /shots`, and commit. The waiting request gets 201. It did with 450 and 800 accounts, and got 401 with 300 or fewer, so a test needs a long list. Staff can add as many accounts as they like.

**b. An ended token adds an account or a shot, even on a new database.** Leave out the extra accounts, and in step 3 keep sending `POST /accounts` or `POST /shots`. A row that wasn't in the list after the ending was there later, and its request got 201. With the admin on a second server, that happened in 4 of 40 tries for a staff account, and in 12 of 40 for a shot. It also happens if a proxy holds back the request's last message to the database until the token has been ended.

**c. A request that's waiting for a shot is answered as if its token stood.** In the shot above, send ten publishes of the crane to c499 on 1–1000 at once, and end their token 30 ms later. In each of five tries, at least seven got 409 `circle` after the ending had been answered, up to 0.2 s later. A retiming to the same frames got 200, after waiting behind a lock that psql rolled back. Nothing is saved in these cases.

### What else was tried
All of it was on built servers and a real database, and nothing else was wrong.

- **Ending a token at each step of a request.** A proxy held back each of a request's messages to the database in turn, for every route that writes and both `GET`s of a plan. No publish, retiming, withdrawal, edit or movement was saved after the ending was answered. A plan's second look at its token gave 401, and a movement that was already saved gave 409.
- **Upgrades** from 22b1468, cddb998, 4f51541 and 7164380, each with a random history. Old plans and attachments were the same, and 859 keyed requests that were repeated across an upgrade got their first replies. 1,162 merged plans, over old and new revisions, had just their revisions' work. A token that the oldest build had stored for the admin was ended. The three builds with no edits wouldn't start afterward, and the fourth worked beside this one.
- **Operating it.** Six copies started at once on an empty schema, with a database role that has no special rights. A dump that was restored gave the same plans, and took more changes. Plans were also fetched by HTTP/1.0 and `HEAD`.
- **A long history.** With 3.9 million versions of attachments in eight shots, no request that was tried took over 0.2 s, and catching up on 4,153 edits took 2 s.
- **Many shots at once.** 48 animators, each in a shot of their own, sent 2,880 keyed publishes to two servers. Each was saved once, at its first try.
- **The gap that README.md names in the staff's list.** Someone who's leaving issues B's token, uses it to issue C's, and uses that to issue B's again. The six steps then note neither account, and both staff tokens work. README.md warns of this, and the owner has settled that earlier issuers needn't be kept.
