# Reviews

## 2027-01-08, of f3ff34b
Everything below was seen in the built server. Tūhoro founded Kererū, whose elders are Rangi and
Kiri. Lines are offered to Kererū, and written from the founder down. The committee has one member,
unless a case says otherwise.

### Bugs, worst first
**1. Votes to reject one person reject another.** The committee has three members. Moana offers
Tūhoro, Pita, and Ana offers Tūhoro, Mere. A motion to reject Moana has one vote, and reads
`"person":{"name":"Moana"}`. Moana withdraws her line, and changes her application's name to Ana. A
second member votes in favour.
- *Right:* the motion lapses, as one to clear does, or else it rejects Moana. A decision takes most
  of the committee (rule 11), and the first vote was never about Ana.
- *Got:* it's `carried`, as a rejection of Ana. The real Ana is held, and a vouch for her gets 409
  `duplicate`. Moana isn't held (rule 12). On a new account as Moana, Rangi's vouch gets 204, and once
  he has confirmed her links she's a `member`, with no clearance.

**2. Decided motions change whom they name.** Ana is rejected. A second account applies as Ana,
offers Tūhoro, Mere, and is cleared. It withdraws the line, and changes its name to Hone. The first
account is reopened, and changes its name to Pita.
- *Right:* `GET /motions?stage=carried` still says that Ana was rejected, cleared and reopened. It's
  the committee's record of its decisions, and an applicant mustn't be able to rewrite it.
- *Got:* it says that Pita was rejected and reopened, and Hone cleared. None of the three names Ana.

**3. A line that no elder may finish is neither queued nor referred.** Rangi is the only elder, and
has an application as Rangi. His son Hone offers Tūhoro, Rangi. Rangi vouches, confirms link 2, and
rightly gets 403 on link 1.
- *Right:* Hone is in `/referrals`, which README.md says has the "lines that elders can do no more
  about". Only a ruling or a new elder can help him.
- *Got:* the queue, `/referrals` and `/disputes` are all empty. Hone stays `pending`, and
  `/applications` shows him like anyone whom the elders are still reviewing.

**4. A link that completes many large applications can't be confirmed.** This takes a very large
input, though it's within the limits. The policy is `counts`. Each of 100 applicants has the same 40
vouched lines of 30 ancestors, which begin Tūhoro, Hēmi, and end with a different whāngai parent of
Mere, and Mere. All their links but the first are confirmed. Ana offers just Tūhoro, Hēmi. Rangi
vouches, and confirms her link 2 and then her link 1.
- *Right:* 200, and all become members, at once or moments later (rule 3).
- *Got:* 422 `over_cpu` after a second, on each of three tries, and a motion to uphold the link gets
  `over_cpu` too. The link stays `unreviewed`, and Ana `pending`. 50 applicants with 40 lines of 64 do
  the same. 100 with 32 lines of 25 just passed, so the edge will depend on the machine.

**5. A name can be blank.** `PUT /application` with `{"name":"\u200b"}`, or with just U+00AD, U+3164
or U+FEFF.
- *Right:* 400, as for a space. A name mustn't be blank, and invisible characters don't count.
- *Got:* 200. The first went on to be listed in `/hapu/kereru/members`, with no name that can be seen.

### For the owner to decide
Most of these are deliberate, or follow from a gap that README.md or NOTES.md names. Each could hurt
someone.
- **One elder can admit himself.** Rangi has a second account as Rangi, and gets 403 on vouching for
  it. He renames his own application, vouches for the second, confirms its links and changes back. It's
  a `member`, and no other elder has acted. README.md said that another still had to vouch.
- **Old votes can undo a newer clearance,** despite rule 11, though NOTES.md lists no lapse for it.
  With three on the committee, a motion to reject a held account has one vote. The account is cleared,
  and one more vote rejects it. Likewise an older motion to reopen a removed impostor is carried after
  the real Ana is cleared, and a vouch for her then gets 409 `duplicate`.
- **A removed member comes back by adding a year of birth,** with one elder's vouch and confirmation.
  Joining the two names afterward leaves her a `member`, and refers nobody.
- **A mistaken vouch is final at once if the line's links are already confirmed.** Taking it back gets
  409 `recognized`. The real applicant then needs two motions, a removal and a clearance.
- **Another hapū's elder can probe and stall a family's links.** Through a second account's line, he
  read which of Ana's links were confirmed, and made one `disputed` in her own line.
- **A committee member reads the testimony against their own line,** with the elder's name and note.
- **An elder on the committee can't ask in private about their hapū's line.** The other elders read it.
- **An old motion to join reopens a link that a ruling set aside,** as NOTES.md's second open question
  says. The link became `disputed`, and its rival stayed `upheld`.
- **Te Rangi and TeRangi are two people,** though NOTES.md says that names match whatever their
  spacing. So are O'Neil and O’Neil. It takes a join to share their links or holds.

NOTES.md also says that a line with one person twice through a join stays in the elders' queue. One
that was vouched for before the join was in `/referrals` instead, which seems the better place.

### Tried, with nothing found
- About 60,000 random requests, from three callers at once, on 30 fresh servers with two hapū and
  every kind of motion. None got a 500 or broke a checked rule. The applications and the committee's
  lists were the same after a kill and a restart.
- Loops within a line, across families and through a join. Odd names, login names, JSON, ids and
  cursors. Paging through the queue and the members.
- Repeats with an idempotency key, including one after a dismissal.
- A kill just after one link completed 250 applicants' lines. All were members after the restart.
- 600 strangers with the largest applications. The queue, referrals and applications each took under
  80 ms. The data took 600 MB, and one address may sign up that many accounts at once.
- A second server on the same data is refused, and data reached through a link opens. A journal that's
  cut short is refused after a clean stop. After a kill, the store warns and goes on with what's left.

## 2027-01-08, a second review, of 96d74b1
The code and the set-up are as above. This review looked where that one didn't: at upgrades, defeated
motions, changes of office, passwords, failing writes and a register of real size. The five bugs above
weren't tried again.

### Bugs, worst first
**6. Some characters that can't be seen still make another person.** Ana offers Tūhoro, Mere, becomes
a member, and is removed. A second account applies as `"Ana\ufff9"`, and offers the same line. Rangi
vouches, and confirms link 2.
- *Right:* the vouch gets 409 `duplicate`, as it does for `"Ana\u200b"` (rule 12). NOTES.md says that
  names match whatever their spacing and invisible characters.
- *Got:* 204, and she's a `member` again, with no clearance. U+FFFB and the blank U+2800 do the same.
  Hone also became a member by the line Tūhoro, `"Hone\u2800"`, which reads as his own father (rule 2).

**7. An upgrade loses track of anyone whose saved name has an invisible character.** This takes data
from before 3b99306. On the first release, a0ff207, `"Mo\u00adana"` and `"Hi\u00adne"` each offer
Tūhoro, Pita, and become members. U+00AD is a soft hyphen, which can come with pasted text. Moana is
removed. Today's server is started on that data. Each applies on a second account, with exactly the
same name and line, and Rangi vouches and confirms.
- *Right:* both vouches get 409 `duplicate`, since Moana is held (rule 12) and Hine is a double. They
  do with data from b161a8b or f9a7663. Neither README.md nor NOTES.md makes an exception.
- *Got:* both get 204. Moana is a `member` with no clearance or referral, and `/hapu/kereru/members`
  lists Hine twice. The committee can't join the old Moana to the new, which gets 409 `already_same`.
  Hine's first account gets 409 `name_in_use` on sending her name again unchanged.

### For the owner to decide
Each follows from NOTES.md, or isn't covered there, and could hurt someone.
- **Is a defeat a decision, for rule 11?** A, B and C are the committee. A moves to remove Ana. Later C
  moves the same, and A and B defeat it. C then votes for A's old motion, and Ana is `removed`, though
  two of the three last voted to keep her. The same steps carry a join, which can't be undone.
- **A vote against can remove a member.** Of five on the committee, two vote to remove Ana and two
  against. The two against leave office, and the fifth votes against. It's `carried`, and `/motions`
  shows it with two votes for and three against, and nothing on whose were counted.
- **Old votes outlast two more kinds of decision.** A motion to remove Ana was carried after her disputed
  link had been upheld. One to accept a whāngai was carried after two changes of policy, to
  `does_not_count` and back to `case_by_case` with new wording.
- **A registrar can never be replaced.** Starting with a new `REGISTRAR_NAME` adds a second, and a new
  `REGISTRAR_PASSWORD` changes nothing. The old one could still dismiss the committee, appoint
  themselves and read a line. `/offices` lists no registrars.
- **`/disputes` shows only the evidence of the first line to have a link.** An impostor's line was
  vouched for, the vouch was taken back, and he was rejected. The real Ana became a member, citing Land
  Court records. When a cousin gave another father, the committee saw the impostor's "a guess" for her
  side. Neither `/disputes` nor `/referrals` led to her line.
- **An elder who rightly disputes a stranger's link stalls the real family.** Ana has the vouched line
  Tūhoro, Hēmi, Mere. Rangi disputes link 2 of an unvouched Tūhoro, Pita, Mere. Ana's link 2 becomes
  `disputed` too, and stays so once the stranger's is set aside.
- **Namesakes with no year of birth share their children, with no warning.** One Mere is Tūhoro's
  daughter. Another is the daughter of Rua, who founded Tūī, and Tūī's elder confirms her as Hone's
  mother. Hone offers Tūhoro, Mere to Kererū, and a vouch alone affiliates him there too.
- **Someone refused as a member's double is never referred.** If the member is the impostor, the real
  Ana stays in the elders' queue with `needs_vouch`, though only the committee can help her.
- **A committee of one or two can't act on someone who applies in a sitting member's name.** That
  member gets 403, and the other's motion to reject or remove is `defeated` at once.
- **Two vouched lines can make a loop that nobody is shown.** Hēmi is confirmed as Mere's father, and a
  line with Mere as Hēmi's mother is vouched for. Both links are recorded, despite rule 2, and
  `/disputes` is empty. NOTES.md says that a loop is found only when an elder goes to confirm it.

Three smaller things:
- A request or an answer can be a single space, and such an answer clears `information_requested`.
- A parent born in 2500 can have a child born in 1800.
- A name that has a direction mark, such as U+200E, gets 400 "must be one line, and not blank".

### Tried, with nothing found
- Upgrades from a0ff207, b161a8b and f9a7663, with members, removals, a dispute, a whāngai, requests and
  open motions. Apart from bug 7, nothing was lost, and holds, joins and taking back a vouch worked on
  the old data. Two open motions from a0ff207 lapsed needlessly, as 31ae14f says they will.
- 30,000 waiting applicants, each with two vouched lines of 24 in an intermarried tree. A page of 100
  took 2.4 s for `/disputes`, and 1.7 s for `/referrals`. The queue, testimony, joins and a new policy
  each took about 20 ms or less, and a restart 5 s.
- 10,000 statements on one link, one person with 302 names, and recording 200 long founders twice.
- Paging through `/people`, `/disputes`, `/referrals`, `/motions` and `/applications`.
- A limit on file size that's reached while saving. The write got 507, and just the 691 statements
  that had been accepted were there after a restart.
- Old tokens after a new password or a logout, across a restart, and a repeated login with the old
  password. Signing up with a `role`, and naming an existing account as registrar, gave no office.
- The log had no name from a line or a refused body, and only its owner can read the data folder.
- Macrons typed as two characters, with an invisible one between, and unusual spaces.
