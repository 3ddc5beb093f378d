# Notes

## Open questions about the spec
- **Is a confirmed line enough for anyone who types it?** We took it that it isn't, or anyone could
  register by copying a member's line. An elder of the hapū also vouches, for each line, that the
  applicant is the person at its end.
- **What is a committee decision?** We took it to be a motion that more than half of the sitting
  committee has voted for. A committee of one can therefore act alone.
- **Who appoints the elders and the committee?** A registrar, who sees no family information in that
  role. They're trusted, since they could appoint themselves. `GET /offices` shows who is appointed.
- **When are two names the same person?** When the name and the year of birth both match. Namesakes
  need a year or a fuller name to be told apart.
- **Should a line be refused if it makes a loop with another family's?** We keep it as a conflicting
  account, and never confirm it. Refusing it would show the applicant what another family has said.
- **"Made-up ancestors".** We took this to mean that the examples are fictional. The registrar
  records each hapū's founding ancestors, and a line has to start from one.

## Rules that must always hold
1. Nobody removes me from the register, or rejects my application, without a committee decision.
2. Nobody is recorded as their own ancestor.
3. One fully confirmed line gets me my affiliation, whatever is said about my other lines.
4. Nobody gets an affiliation without such a line, and a whāngai (customary adoption) counts only as
   the iwi's recorded policy says.
5. What I tell of my family, and what I'm asked, is seen only by me, the elders of the hapū that it
   concerns, and the committee.
6. A conflicting account is never lost or overwritten, and only the committee settles it.
7. Nobody reviews, or votes on, their own application.
