# Reviews

## 2027-01-07, at 613070f

I ran the built program on a terminal, and tried:
- correcting a reference with variants, prompted and superseded answers, twice over and back again, with a signal while it's open, and on screens down to 20 by 6
- articles beside short words, odd remarks, and questionnaires with a byte-order mark, semicolons, stray quotes and extra cells
- a book that's cut short, misspelt, doubled, replaced, removed or reached through a link, a second window, and the export as a questionnaire
- 5,000 questions with nine variants each, a quarter of them departing. A correction and an export each took about a second.

### Bugs

**1. An article is aligned in place of its noun, so a regular answer is called a departure and the table is wrong.**
- Input: with the built-in questions, record `hu:s=`, `mu:s=` and `lu:s=`. At question 58, ice (iːs), record `es i:s=`, and answer 1, the same word.
- Right: iː is iː and s is ʃ, with e and s added. Final s is then ʃ in 4 words, and there's nothing to ask again. NOTES.md says that an article "counts as added sounds, and isn't paired with the reference", and its rule 4 allows asking again only where a pattern is broken. `i:s=` alone is paired like that, and `e=s i:s=` isn't asked again.
- Seen: the form pairs iːs with `es`, lists the noun's iː and ʃ as added, and says to ask again. The export has "s (word-final) is s and usually ʃ", and its table has iː as e, and s as s, an exception.
- It also happens with no sign at all. With the questionnaire `egg,ei`, record `e=s a:` as the same word. The table has ei as ə, and aː as added. Without the article it has ei as aː.

**2. The export puts an apostrophe inside a remark.** This is minor, and the book itself is right.
- Input: record an answer, save the remark `old,-li` on it, and press Ctrl-E.
- Right: the cell is `old,-li`. Rule 11 in NOTES.md has a remark come back exactly as typed. The one exception is a ' *before* a cell that would run as a formula.
- Seen: the cell is `old,'-li`. Likewise `old,+rare` becomes `old,'+rare`, and `'-li` becomes `''-li`. With a space after the comma, `old, -li in the plural` is unchanged.

### For the owner to decide
The first four are gaps that README.md or NOTES.md names.
- **A different word with the same consonants becomes evidence without a question.** `blat` (leaf) for bluot, `we<lt` (world) for wald and `hund` for hand are each exported as the same word and as evidence, unless she presses Ctrl-D. SPEC.md says that a different word never counts.
- **So does an answer whose reference is corrected to such a word.** Record `han>` for hand, and correct the reference to `hund`. Nothing is asked, and the table has u as a, from haŋ.
- **One question with two odd variants undoes a pattern.** Record `hu:s`, `mu:s`, `lu:s` and `faus=t`, and then `fous=t` as a second variant. Three words stand against one, but that one counts twice, so uː is unsettled and neither variant is worth asking again any more.
- **An export that's used as a questionnaire repeats its questions.** `--questions` accepts `transcriptions.csv`, and makes a question of each row. If house had three answers, the new book asks it three times, and huːs alone then makes a pattern.
- **Quitting doesn't notice that the book has gone.** Record two answers, and from outside remove `book.json` or put back an older copy. Ctrl-Q then exits with 0 and says nothing, and the answers that the window still had are lost. There's a warning about a replaced file only if she changes something or exports first.
