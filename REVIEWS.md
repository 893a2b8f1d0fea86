# Reviews

## 2027-01-08, at 02c3113

**No bug was found.** Three things are left for the owner to decide.

### What was tried
All of it was over HTTP, on one or two built servers and a real database.

- **Right answers.** 60 random histories of 250 turns were compared with a newly written model that looks at one frame at a time. That covered refusals, dry runs, drivers, each revision's plan and 9,232 merged plans, with frames at both limits. All agreed.
- **Odd input.** Odd names, empty, repeated and huge query values, and misspelled, null or repeated JSON fields.
- **Strangers and repeats.** Another's attachment or key, a lower role, no token, and 20 copies of one keyed request at once. A token that was ended while its write was waiting for a shot or an account was refused each time.
- **Races and restarts.** Up to 200 writers on one shot, and dropped database connections. A server was killed 12 times while eight writers retried 960 changes, and a pipeline that passed `through` back got all their work just once.
- **Size.** Eight large backlogs, of deep, wide and finely cut shapes, each took at most 1.2 s and 28 MB on a server that had 128 MB. The longest edit's plan and dry run matched README.md's figures. Up to 32 callers at once got a whole plan or the refusal that README.md gives, and no server died. A slow reader got all 137 MB in 88 s.

### For the owner to decide
1. **A busy account can hold off the ending of its own token.** An animator keeps 128 connections busy, each retiming 100 attachments by edits in a shot of its own. Staff send `POST /accounts/:id/token` for that animator. In 27 tries on one server it took from 0.01 to 17 s, typically 8 s, and up to 1,700 more edits were saved meanwhile. Ending another account's token under the same load took at most 0.23 s. With 8 connections it took under 1 s. It always succeeded in the end, and the token was refused from then on, so rule 7 holds. Is that wait acceptable for stopping a runaway script, or someone who's been dismissed?
2. **A download goes on for a while after its token is ended.** A slow reader's token was ended 3 s into a long plan, and the connection was cut 23 s later. The server library looks again every 30 s, and the plan was worked out while the token stood. Does rule 7 have to cover a reply that's already being sent?
3. **A merged plan silently leaves out a circle that another program wrote.** Publish cup to hand 1–9, insert hand to cup 5–5 straight into the database, and move the hand on 1–9. `GET …/revisions/2` gets 500, as README.md said. But `GET …/plan?after=1` gets 200 with `through` 2, and has the hand and the cup on 1–4 and 6–9 only. Withdrawing the inserted attachment does bring frame 5 into the next plan. This isn't counted as a bug, since NOTES.md says that nothing else writes to the database. Should it fail too?
