# Notes

## Open questions about the spec
None.

## Rules that must always hold
A line is *standing* unless it's withdrawn, or its applicant is rejected or removed.

1. Nobody rejects my application, removes me from the register or takes away an affiliation of mine,
   without a committee decision to do that. A motion rejects only the person whom it named when it
   was moved.
2. Nobody is recorded as their own ancestor, even through a join.
3. One fully confirmed line gets me my affiliation, whatever is said about my other lines.
4. Nobody gets an affiliation without such a line, and a whāngai (customary adoption) counts only as
   the iwi's recorded policy says.
5. What I tell of my family, and what I'm asked, is seen only by me, the elders of the hapū that it
   concerns, and the committee. A join shows no line or testimony to anyone new.
6. No line, conflicting account, testimony, request or answer is ever lost or overwritten, even by a
   join or by taking back a vouch.
7. Only the committee settles conflicting accounts, and two of them are never both confirmed.
8. A link is confirmed only by the elders of a hapū that it's offered to, or by the committee. A join
   confirms none that wasn't confirmed or upheld under one of its names.
9. Nobody judges their own application, or the link to their own parent.
10. Only I withdraw my lines, or change my name.
11. Only the elder who gave a vouch takes it back, and that changes no link's status.
12. A decision takes most of the whole committee. Old votes never undo a newer decision, or carry what
    the committee has since defeated.
13. Someone whom the committee rejected or removed isn't newly vouched for as that person, on any
    account, without a committee decision, unless that account already has a vouched line standing.
14. Only a committee decision joins two names.
15. No person has a vouched line standing on two applications, even through a join.

## Other rules
**Names**
- Names match whatever their case and invisible characters. Spaces at either end are ignored, and a run
  of spaces counts as one, so "te  rangi" is Te Rangi, but TeRangi is someone else. A macron counts,
  however it was typed.
- Leaving aside those spaces and invisible characters, a new name mustn't be empty, and may have only
  Unicode letters, marks, numbers and punctuation, and ASCII symbols. Otherwise it gets 400, before any
  404 or 409. That goes for each `PUT /application`, even of the name that's already saved, and for the
  ancestors below the founder in a new line.
- Any name with a line break or a direction mark, such as U+200E, gets 400.

**Links**
- A confirmed link counts in every hapū. What an elder said of it is seen only by that hapū's elders
  and the committee.
- Two things cross between hapū. Elders see the status of each link in their own hapū's lines,
  whoever confirmed or disputed it. And a vouch that's refused as a duplicate tells them that the
  same person has been vouched for, rejected or removed, perhaps elsewhere.
- One elder's word confirms a link, and one elder's dispute sends it to the committee.
- Accounts conflict if they give a person two birth mothers or two birth fathers, or the same parent
  in two ways, or make a loop. A person may have any number of whāngai parents.
- A link is *recorded*, and so becomes an account, once it's been vouched for, testified on, upheld or
  set aside. Offering it doesn't record it, so a stranger can't put a family's links in dispute. Nor
  does accepting it as whāngai.
- A confirmed link stands against a newer account, until an elder disputes it or the committee rules.
  An unreviewed one becomes disputed, even if the newer was recorded only by an elder's dispute of it,
  and stays so when that one is set aside.
- A line that makes a loop with another family's is kept as a conflicting account. Refusing it would
  show the applicant what that family has said.
- A loop is found only when an elder goes to confirm one of its links, which is then disputed. Until
  then `/disputes` doesn't show it. Every account counts toward a loop until the committee sets it aside.
- Upholding an account sets aside the rival accounts of that person's parents. It doesn't set aside
  the rest of a loop, and is refused while all the rest is confirmed.
- Testimony after a ruling is kept, and changes nothing.

**Joins**
- A carried `same_person` motion *joins* two names, with all that are already joined to either,
  whether or not any line has them. They're then one person, in old lines and new, for links,
  conflicts, loops, doubles, holds and one's own person.
- Moving a join gets the first of these 409s that applies:
  - `already_same`, if they're one person already;
  - `own_ancestor`, if one descends from the other by recorded links that aren't set aside, or a
    member's recognized line has both;
  - `duplicate`, if each has an application with a vouched line standing.
- Links that now say the same thing are one link, with the testimony of both, oldest first, and any
  acceptance as whāngai. `/disputes` shows it once, as either was written. If only one was recorded,
  it keeps that status. If both were, it takes the first of these that applies:
  1. `upheld`, if either was;
  2. `set_aside`, if both were;
  3. `disputed`, if one was set aside, or an elder has testified against either;
  4. `confirmed`, if either was;
  5. `unreviewed`.
- Then each recorded link that isn't set aside becomes `disputed`, unless it's firmer than all its
  rivals that aren't. Upheld is firmer than confirmed, and confirmed than the other two, which are
  equal. Lines that are now complete are recognized.
- Showing a line, offering one and changing one's name go by the names as written, so that an
  applicant can't test guesses about joins.
- A line that has one person twice through a join is never recognized. It stays in the elders' queue
  only if it's unvouched, or has a link to review. A new vouch for it gets 409 `own_ancestor`, even if
  it's also a double or held.
- A link whose two ends are one person is a loop. Confirming it disputes it, and moving to uphold it
  gets 409 `own_ancestor`.
- `/people` gives each of a person's names once, in any order, as the first motion to be carried with
  that name wrote it.

**Applications**
- An applicant is never shown which of their links are confirmed, or they could test guesses about
  other families.
- A line that's disputed, set aside or against the policy rejects nobody. Its applicant stays
  pending, and it's listed in `/referrals` once it's vouched for.
- So is an open, vouched line with an `unreviewed` link on which none of that hapū's sitting elders may
  testify through that line, even if one could through another. The link's `obstacle` is `no_elder`.
  That goes by the appointments and names when the list is read.
- No whāngai counts until the committee has adopted a policy.
- A motion accepts a whāngai only for the link that it names, in every line that has that link.
- A later dispute, ruling or policy takes nobody's affiliation away.
- The years in a new line, as written, have to rise strictly, whatever the relations. Otherwise it gets
  400 `born_out_of_order`, after `not_a_founder` and `own_ancestor`.
- Each line needs a vouch of its own, or anyone could register by copying a member's line.
- An applicant can change their name only while all their lines are withdrawn. A recognized line
  can't be withdrawn.
- `PUT /application` ignores an `idempotency-key`, and runs each time that it's sent.
- Elders no longer see a line that's withdrawn, or whose applicant is rejected or removed.
- A request takes one answer, and leaving it unanswered doesn't hold up a confirmed line. A request or
  an answer may be just a space.
- Elders don't see the committee's requests. Someone who holds both offices asks as an elder.
- Requests are numbered among those that the reader may see, so an elder's number for one can be
  lower than the applicant's.
- If one change completes the lines of over 100 applicants, the rest are recognized moments later.

**Taking back a vouch**
- Whoever would get 401, 403 or 404 for a vouch on that line gets the same. Otherwise a line with no
  vouch gets 204, and another elder's vouch gets 403, before any 409.
- A vouch is the first elder's. Vouching for a line that has one changes nothing.
- Once its vouch is taken back, a line is open, and like one that nobody has vouched for, in the queue
  and for doubles, holds and referrals.
- A recognized line is opened again if the member has another recognized line to that hapū. Their
  affiliation then dates from the earliest that's left. Otherwise it gets 409 `recognized`, even if
  they belong to another hapū too.

**Holds**
- An active application with no vouched line standing is *held* while another account's application
  as the same person is rejected or removed.
- A vouch for it gets exactly the 409 `duplicate` that a double gets, and it stays in the elders'
  queue as a double does. The applicant sees nothing of the hold.
- `/referrals` lists it while it has an open line, even to the applicant if they sit on the committee.
- A motion to `clear` lifts the hold for that account as that person, until any further rejection,
  removal or join of that person, whenever it was moved, and even if they're then reopened. It vouches
  for nothing. Moving it for someone who isn't held gets 409 `not_held`.

**Judging your own**
- An account's own person is the one that its application names now, whatever its status.
- Nobody vouches, testifies, moves or votes on an application as their own person, or on a link
  whose child is their own person, in whoever's line. That gets 403, or 404 if they can't read the
  line, as an elder who isn't on the committee can't read their own account's.
- Nobody moves or votes on joining their own person, or anyone whom a recorded link gives as their
  parent, even a link that's set aside. That gets 403, before any 409.
- They may act on the rest of a relative's line, and vouch for it. They read and ask about another
  account's line in their own name as they would any other.
- An elder's queue leaves out the lines and links that they may not judge.

**Motions**
- Moving a motion is a vote for it, so a committee of one acts alone. A vote can be changed while the
  motion is open, and votes are counted each time one is cast.
- A tie is a defeat. Whoever may not vote on a motion, when votes are counted, counts as against.
- A motion that gets its votes lapses if its action can no longer be taken, as when an applicant has
  become a member before the vote to reject them.
- It also lapses if a motion for the same action was defeated after it was moved, whenever that one was
  moved. That's the same type, and the same account, link (through whichever line), two people (in
  either order), or policy and wording. Every defeat counts, even of a motion that was defeated at once
  because too few could vote on it.
- A motion to reject or clear also lapses if the application now names another person than it did when
  it was moved. Joined names are one person, and a name that was changed back is no change.
- Otherwise a motion lapses only if one of these was carried after it was moved:

  | A motion to | Lapses after |
  |---|---|
  | Reject or remove | A rejection, removal or reopening of that applicant, or a clearance of any account as that person, even if it has ended |
  | Reopen | Any of those, a rejection or removal of that person on any account, or a join of that person |
  | Clear | A rejection or removal of that person on any account, or a join of that person |
  | Uphold or set aside | A ruling that upheld that link or set it aside, or upheld a rival account of that child's parents, through whichever line, or a join of the person at either end |
  | Accept a whāngai | A join of the person at either end |
  | Adopt a policy | Any policy |
  | Join | A clearance of an account as either person, whomever it names now, a ruling that upheld or set aside a link with either at one end, or one that upheld a rival of such a link that's now set aside |

- For a lapse, people and links go by all the names that they have when the votes are counted.
- A motion that will lapse is listed as open until it has the votes.
- A motion and a decision that were both saved before motions were numbered are put in order by their
  times. If those tie, the motion lapses. A rejection or removal from then is taken to be of the
  person whom that account names now. The first release's motions to remove or reopen lapse if their
  applicant has ever been rejected or removed.
- Someone who is rejected or removed is shown the motion's reason.
- A reopened application is judged afresh, by the links and the policy as they are then.
