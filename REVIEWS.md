# Reviews

## 2027-01-08, of f3ff34b
Everything below was seen in the built server. Tūhoro founded Kererū, whose elders are Rangi and
Kiri. Lines are offered to Kererū, and written from the founder down. The committee has one member,
unless a case says otherwise.

### Bugs, worst first
**1. Votes to reject one person reject another.** The committee has three members. Moana offers
Tūhoro, Pita, and Ana offers Tūhoro, Mere. A motion to reject Moana has one vote, and reads
`"person":{"name":"Moana"}`. Moana withdraws her line, and changes her application's name to Ana. A
second member votes in favour.
- *Right:* the motion lapses, as one to clear does, or else it rejects Moana. A decision takes most
  of the committee (rule 11), and the first vote was never about Ana.
- *Got:* it's `carried`, as a rejection of Ana. The real Ana is held, and a vouch for her gets 409
  `duplicate`. Moana isn't held (rule 12). On a new account as Moana, Rangi's vouch gets 204, and once
  he has confirmed her links she's a `member`, with no clearance.

**2. Decided motions change whom they name.** Ana is rejected. A second account applies as Ana,
offers Tūhoro, Mere, and is cleared. It withdraws the line, and changes its name to Hone. The first
account is reopened, and changes its name to Pita.
- *Right:* `GET /motions?stage=carried` still says that Ana was rejected, cleared and reopened. It's
  the committee's record of its decisions, and an applicant mustn't be able to rewrite it.
- *Got:* it says that Pita was rejected and reopened, and Hone cleared. None of the three names Ana.

**3. A line that no elder may finish is neither queued nor referred.** Rangi is the only elder, and
has an application as Rangi. His son Hone offers Tūhoro, Rangi. Rangi vouches, confirms link 2, and
rightly gets 403 on link 1.
- *Right:* Hone is in `/referrals`, which README.md says has the "lines that elders can do no more
  about". Only a ruling or a new elder can help him.
- *Got:* the queue, `/referrals` and `/disputes` are all empty. Hone stays `pending`, and
  `/applications` shows him like anyone whom the elders are still reviewing.

**4. A link that completes many large applications can't be confirmed.** This takes a very large
input, though it's within the limits. The policy is `counts`. Each of 100 applicants has the same 40
vouched lines of 30 ancestors, which begin Tūhoro, Hēmi, and end with a different whāngai parent of
Mere, and Mere. All their links but the first are confirmed. Ana offers just Tūhoro, Hēmi. Rangi
vouches, and confirms her link 2 and then her link 1.
- *Right:* 200, and all become members, at once or moments later (rule 3).
- *Got:* 422 `over_cpu` after a second, on each of three tries, and a motion to uphold the link gets
  `over_cpu` too. The link stays `unreviewed`, and Ana `pending`. 50 applicants with 40 lines of 64 do
  the same. 100 with 32 lines of 25 just passed, so the edge will depend on the machine.

**5. A name can be blank.** `PUT /application` with `{"name":"\u200b"}`, or with just U+00AD, U+3164
or U+FEFF.
- *Right:* 400, as for a space. A name mustn't be blank, and invisible characters don't count.
- *Got:* 200. The first went on to be listed in `/hapu/kereru/members`, with no name that can be seen.

### For the owner to decide
Most of these are deliberate, or follow from a gap that README.md or NOTES.md names. Each could hurt
someone.
- **One elder can admit himself.** Rangi has a second account as Rangi, and gets 403 on vouching for
  it. He renames his own application, vouches for the second, confirms its links and changes back. It's
  a `member`, and no other elder has acted. README.md said that another still had to vouch.
- **Old votes can undo a newer clearance,** despite rule 11, though NOTES.md lists no lapse for it.
  With three on the committee, a motion to reject a held account has one vote. The account is cleared,
  and one more vote rejects it. Likewise an older motion to reopen a removed impostor is carried after
  the real Ana is cleared, and a vouch for her then gets 409 `duplicate`.
- **A removed member comes back by adding a year of birth,** with one elder's vouch and confirmation.
  Joining the two names afterward leaves her a `member`, and refers nobody.
- **A mistaken vouch is final at once if the line's links are already confirmed.** Taking it back gets
  409 `recognized`. The real applicant then needs two motions, a removal and a clearance.
- **Another hapū's elder can probe and stall a family's links.** Through a second account's line, he
  read which of Ana's links were confirmed, and made one `disputed` in her own line.
- **A committee member reads the testimony against their own line,** with the elder's name and note.
- **An elder on the committee can't ask in private about their hapū's line.** The other elders read it.
- **An old motion to join reopens a link that a ruling set aside,** as NOTES.md's second open question
  says. The link became `disputed`, and its rival stayed `upheld`.
- **Te Rangi and TeRangi are two people,** though NOTES.md says that names match whatever their
  spacing. So are O'Neil and O’Neil. It takes a join to share their links or holds.

NOTES.md also says that a line with one person twice through a join stays in the elders' queue. One
that was vouched for before the join was in `/referrals` instead, which seems the better place.

### Tried, with nothing found
- About 60,000 random requests, from three callers at once, on 30 fresh servers with two hapū and
  every kind of motion. None got a 500 or broke a checked rule. The applications and the committee's
  lists were the same after a kill and a restart.
- Loops within a line, across families and through a join. Odd names, login names, JSON, ids and
  cursors. Paging through the queue and the members.
- Repeats with an idempotency key, including one after a dismissal.
- A kill just after one link completed 250 applicants' lines. All were members after the restart.
- 600 strangers with the largest applications. The queue, referrals and applications each took under
  80 ms. The data took 600 MB, and one address may sign up that many accounts at once.
- A second server on the same data is refused, and data reached through a link opens. A journal that's
  cut short is refused after a clean stop. After a kill, the store warns and goes on with what's left.
