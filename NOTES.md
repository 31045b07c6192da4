# Notes

## Open questions
- **Which server is it?** SPEC.md names no API, so README.md sets out a small one. It leans on one
  promise: the server applies a write's key at most once. Without that, halving a batch that failed
  partway could create a person twice.
- **Can two people import at once?** Assumed not. Both runs could take the same person to be new, and
  only the server could refuse the second.
- **How is a row counted when the server stops answering?** None of the five counts fits. It's
  counted as rejected, with a reason that says it may have been saved, and the run exits with 3.
- **Does a shared phone number make two rows one person?** Colleagues share switchboards, so not if
  anything else says otherwise. Such rows are rejected as ambiguous, for someone to look at. So are
  two new people with one phone, until it's removed or given an extension.

## Rules that must always hold
1. Every row of my sheet is counted exactly once: created, updated, unchanged, combined or rejected.
2. A row that matches two different contacts is never applied, even by being combined with another.
3. A blank cell never erases a value that's on the server.
4. A bad row never keeps the good rows in its batch out.
5. Every row that the server didn't confirm comes back to me, as I typed it, with the reason.
6. Nobody is created twice by a repeated row, a retry, a halved batch or importing the sheet again.
7. One person's details never overwrite a colleague's because they share a phone number.

## Other rules
- A row matches a contact that has its email or its phone, once both sides are tidied. Names never
  make a match. An email doesn't settle a phone that a second contact has.
- A match by phone alone is ambiguous if the two have different emails, first names or last names.
  So an import never changes a contact's email, though it may add one.
- Rows are one person if they share an email, a phone or a contact, even through other rows. Unless
  all have the same email, their emails, phones and names have to agree, or all are rejected.
- Where one person's rows differ, the last cell that isn't blank wins. The first row is counted as
  created, updated or unchanged, and the others as combined. If it's rejected, so are they.
- A cell with only spaces or invisible characters is blank. "N/A" and "-" are values like any other.
- An empty row isn't counted. A row may leave off its last cells, but one with a value beyond the
  last heading is rejected. A quote that's never closed stops the whole sheet.
- A row with an invalid email or phone is rejected, even if the other is good.
- Emails are put in lower case, and lose `mailto:` and a name around them. Dots and +tags are kept.
- Phones become `+14155550100`, or `+14155550100 x12`, and an extension makes a different number. One
  that may have lost its + is rejected. Lengths are only checked by country for codes 1 and 7.
- A value on the server that's only spelled differently, such as `Ann@X.com`, is left as it is.
- Headings ignore case, spaces, - and _. Given name, Surname, Family name, Email address, Phone
  number, Telephone, Organization, Organisation and Title work too. Two for one field are refused.
- A row that fails in a batch of its own is tried once more before it's blamed.
- In the file of rejected rows, a ' guards any cell that a spreadsheet would run or reformat. Such a
  ' is taken off when any sheet is read.
