# Iwi Registration Review

This is an HTTP service that keeps the register of an iwi, a Māori tribe. People apply to join it by
their whakapapa, or lines of descent, and the iwi's appointed elders verify those lines in private.

A *line* runs from a founder of a hapū (subtribe) down to the applicant, and each step in it from
parent to child is a *link*. Links that are already confirmed are reused, and the rest go to that
hapū's elders. One elder also *vouches* that the applicant is the person at the end of the line. A line
that's vouched for and fully confirmed is *recognized*, and one such line makes its applicant a member,
with an *affiliation* to that hapū.

A committee decides everything else, by voting on *motions*. It settles conflicting accounts of a
person's parents, records the policy on whāngai (customary adoption), and alone can reject or remove
anyone. Someone whom it has rejected or removed is *held* if they apply on another account, until it
*clears* that account. It can also *join* two names, such as Hēmi and Hemi, which are then one person
in every line.

A registrar records the hapū, and appoints the elders and the committee. NOTES.md has the finer rules.

## Running it
Build the server, and start it with a name and a password for the registrar:
```sh
stet build
REGISTRAR_NAME=registrar REGISTRAR_PASSWORD='a long password' tmp/main
```
It listens on `HOST` and `PORT` (127.0.0.1 and 8080), and keeps its data in the folder `DATA`
(`data`). It encrypts neither its files nor its connections, so put it behind a TLS proxy.
Set `STET_BEHIND_PROXY=https` when you do, or everyone shares the proxy's limit on sign-ups, and one
stranger can use it up.

Run this in another shell, with curl and Python. The registrar records a hapū and appoints Rangi as its
elder. Ana offers a line, Rangi vouches for her and confirms both links, and the last command prints
`member`.
```sh
api() { curl -s -X "$2" "127.0.0.1:8080$3" -H "authorization: Bearer $1" --json "${4-}"; echo; }
field() { python3 -c "import json, sys; print(json.load(sys.stdin)['$1'])"; }
token() {
  curl -s "127.0.0.1:8080/$1" --json '{"name":"'$2'","password":"a long password"}' | field token
}
registrar=$(token login registrar) rangi=$(token join rangi) ana=$(token join ana)

api $registrar PUT /hapu/kereru '{"name":"Ngāti Kererū","founders":[{"name":"Tūhoro"}]}'
api $registrar PUT /hapu/kereru/elders/rangi

api $ana PUT /application '{"name":"Ana","born":1990}'
api $ana POST /application/lines '{"hapu":"kereru","ancestors":[
  {"name":"Tūhoro","relation":"father"}, {"name":"Mere","relation":"mother"}]}'

line=/applications/$(api $ana GET /me | field id)/lines/1
api $rangi POST $line/vouch
api $rangi POST $line/links/1/testimony '{"finding":"confirm"}'
api $rangi POST $line/links/2/testimony '{"finding":"confirm"}'

api $ana GET /application | field status
```

## Routes
Bodies are JSON. A person is `{name, born?}`. Lines, links and requests are numbered from 1, and
`:applicant` is an account's id. Long lists take `?from=&limit=`, and return `{items, next}`.

| Who | Route | Body, or what it gives |
|---|---|---|
| Anyone | `POST /join`, `/login` | `{name, password}`, for a bearer `token` |
| | `GET /healthz` | |
| Any account | `POST /password`, `/logout` | `{password, new_password}` for the first |
| | `GET /me`, `/hapu`, `/policy` | Their id and offices; the founders; the whāngai policy |
| Registrar | `PUT /hapu/:hapu` | `{name, founders}` |
| | `PUT`, `DELETE /hapu/:hapu/elders/:name` | |
| | `PUT`, `DELETE /committee/:name` | |
| | `GET /offices` | Who is appointed |
| Applicant | `PUT /application` | Themselves, as a person |
| | `GET /application` | `status`, `affiliations`, `requests` and `lines` |
| | `POST /application/lines` | `{hapu, ancestors, evidence?}` |
| | `POST /application/lines/:line/withdrawal` | |
| | `POST /application/lines/:line/requests/:number/answer` | `{text}` |
| Elders | `GET /hapu/:hapu/queue`, `/hapu/:hapu/members` | What's left to review; who is affiliated |
| | `POST`, `DELETE /applications/:applicant/lines/:line/vouch` | |
| | `POST /applications/:applicant/lines/:line/links/:link/testimony` | `{finding, note?}` |
| Elders, committee | `GET /applications/:applicant/lines/:line` | Its links, and what's been said |
| | `POST /applications/:applicant/lines/:line/requests` | `{text}` |
| Committee | `GET /applications?status=` | |
| | `GET /disputes` | Conflicting accounts, side by side |
| | `GET /referrals` | Lines that elders can do no more about, and held applications |
| | `GET /people` | Each joined person, as `{names}` |
| | `GET /motions?stage=` | `open`, `carried`, `defeated` or `lapsed` |
| | `POST /motions` | `{action, reason}` |
| | `POST /motions/:id/votes` | `{in_favour}` |

- `ancestors` runs from the founder down to the applicant's parent. Each is a person with a
  `relation` to the next: `mother`, `father` or `whangai`. The years that are given have to rise,
  down to the applicant's own.
- A `status` is `pending`, `member`, `rejected` or `removed`. A pending applicant with a request to
  answer sees `information_requested`, though `/applications` lists them as `pending`.
- A `finding` is `confirm` or `dispute`.
- A referral gives each link's `obstacle`, which is `disputed`, `set_aside`, `no_policy`,
  `not_accepted`, `against_policy` or `no_elder`. If the application is held, `earlier` has the ids of
  the rejected or removed applicants that hold it.
- An `action` has a `type`. `reject`, `remove`, `reopen` and `clear` take `applicant`. `uphold`,
  `set_aside` and `accept_whangai` take `applicant`, `line` and `link`. `adopt_policy` takes
  `wording`, and `whangai`: `counts`, `case_by_case` or `does_not_count`. `same_person` takes two
  people, `person` and `same_as`.
- A motion's `person` is the name and year that its application had when it was moved.

## Limits
**Accounts and offices**
- A registrar can be added, but never replaced, and `/offices` lists none. Starting with a new
  `REGISTRAR_NAME` adds one, and a new `REGISTRAR_PASSWORD` changes nothing.
- A registrar sees no family information, but has to be trusted, since they could appoint themselves,
  read everything and step down again. `/offices` shows only who is appointed now.
- Anyone can sign up under any free name, even someone else's email address. So ask a person which
  account is theirs before you appoint it.
- An account can't be deleted, and a forgotten password can't be reset.

**Names**
- A person is known only by their name and year of birth, so namesakes with no year are one person, and
  share their parents and children. Tell them apart by a year or a fuller name.
- Names that only look alike are two people until the committee joins them, such as O'Neil and O’Neil,
  or one with a Latin a and one with a Cyrillic a. A letter that's drawn blank, such as U+13441, makes
  another person too.
- A join can't be undone.
- A hold doesn't stop someone who applies again under another spelling or year. If they become a member
  that way, joining the two names doesn't remove or refer them.
- The bar on judging your own descent goes by the name on your application. An elder or a committee
  member who has none, or changes the name on it, gets round it. **With a second account, one elder can
  make themselves a member this way.**

**Elders**
- Anyone may offer any line. So an elder with a second account can test guesses about any family's
  links, even in another hapū, and can confirm or dispute them.
- An elder can't take back a vouch that a member's affiliation rests on, so a mistaken vouch is final
  at once if the line's links are already confirmed. If it admits an impostor, the committee has to
  remove them, and then clear the real applicant.
- A *double*, or second account as someone who is already vouched for, is refused a vouch. It isn't
  referred, so the elder has to tell the committee if the first account is the impostor.
- Only a vouched line's links are referred. A line that nobody may vouch for waits until another elder
  is appointed.

**The committee**
- Votes are counted among those who sit when the last one is cast. So a vote against can carry a motion
  after a change of office, and `/motions` doesn't show whose votes counted.
- A committee of one or two can't act on an applicant in a sitting member's name, since that member
  may not vote.
- An applicant can make each motion to reject them lapse, by changing their name before its last vote.
- A committee member can read the testimony on their own line, with the elder's name and note.
- `/disputes` gives only the evidence of the line through which a link was first recorded, even if that
  applicant has since been rejected.

**Sizes**
- An application has at most 40 lines, counting those withdrawn, each of at most 64 ancestors. A name
  has at most 160 bytes, and any other text 4,000. A page has at most 100 items, and 50 by default.
- A hapū's founders can be added to, up to 200, and never dropped.
- Only the rate of sign-ups limits what strangers can store, and the largest application takes about
  1 MB.
- One link that completes a hundred very large applications can get 422 `over_cpu`, and then stays as
  it was.

**Data from earlier releases**
- A name that the first release saved with an invisible character doesn't match that name today, so a
  hold or a double can be missed.
- A motion that was saved without its applicant's name shows their present one, and lapses if it's to
  reject them.

## What's proved, and what's only tested
Here an applicant, an elder or a committee member is an account, and their *own person* is whoever its
application names now. A link that the committee has upheld counts as confirmed.

**These are proved of every change that the service can save.** They say what can't happen, and they
take the store's word for what it does.
- Nobody is rejected or removed, or loses an affiliation, except by a carried motion about them. A
  motion rejects only the person whom it named when it was moved.
- A line becomes recognized only if it's vouched for, all its links are confirmed, and the policy
  allows each whāngai in it. A change that completes a line recognizes it, whatever the other lines
  are, or leaves it to a saved background job that skips nobody.
- Nobody is their own ancestor by confirmed links, even after a join, and two conflicting links are
  never both confirmed.
- Only an elder of a line's hapū vouches for it, and only that elder takes the vouch back, which
  changes no link's status.
- While someone is rejected or removed, no other application as that person gets a vouch, unless it has
  been cleared, or already has a vouched line that isn't withdrawn.
- Only an elder of a hapū that a link is offered to testifies on it, and never one whose own person is
  that line's applicant or the link's child. Only such an elder or a carried motion confirms a link,
  and a join confirms none that wasn't confirmed under one of its names.
- Only a carried motion ends a dispute, rules on a link, accepts a whāngai, clears an account or joins
  two people.
- A motion is carried only by more than half of the whole sitting committee, and not if the same action
  is on record as defeated since it was moved. Nobody's vote counts on an application as their own
  person, on the link to their own parent, or on joining themselves or a recorded parent.
- Only a line's elders or the committee make a request about it, and only its applicant answers. No
  testimony, request or answer is ever changed or dropped.
- Applicants' names and lines, testimony, requests, answers, and the reasons and names in motions are
  each saved with a label. They can be read only on behalf of the committee or of those on the label,
  who are at most the applicant and the elders of the hapū concerned.

It's also proved that a new line's check on years is right, and that a line with one person twice, as
written, fails its check. That the routes make those two checks is only tested.

**These are checked on every change before it's saved,** and aren't proved.
- Only the registrar records a hapū or an appointment, and only a motion sets the policy.
- Each vote is cast by a committee member who may vote on it, and no elder vouches for their own person.
- Only the applicant offers or withdraws a line, or changes their name. A line is kept as it was told.
- No recorded link is dropped, and a join only merges links.
- No person is vouched for on two applications, leaving aside withdrawn lines and applicants who are
  rejected or removed.

**Everything else is only tested.** That includes what a reply gives away, that valid requests are
accepted and take full effect, and that the background job gets run. It also includes which names are
one person, which links conflict, the other rules on loops, the status that a join gives each link, the
order in which motions are recorded, the other causes of a lapse, how a reopened application is judged,
and that a vouch has the right elder's name.
- The tests in src/model/ compare the server with a plain model of the rules.
- Those in src/scenes/ run the server with callers who act at once, and with crashes. They also check
  that outsiders get the same replies with and without a secret, though they don't compare timing, and
  leave out the two routes that appoint people.
- test/run.py takes the largest application through the built server.

To check all of this, run `stet prove --thorough`, and then `stet test --thorough --scripts`.
