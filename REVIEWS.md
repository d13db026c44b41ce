# Reviews

## 2027-01-07, at 613070f

I ran the built program on a terminal, and tried:
- correcting a reference with variants, prompted and superseded answers, twice over and back again, with a signal while it's open, and on screens down to 20 by 6
- articles beside short words, odd remarks, and questionnaires with a byte-order mark, semicolons, stray quotes and extra cells
- a book that's cut short, misspelt, doubled, replaced, removed or reached through a link, a second window, and the export as a questionnaire
- 5,000 questions with nine variants each, a quarter of them departing. A correction and an export each took about a second.

### Bugs

**1. An article is aligned in place of its noun, so a regular answer is called a departure and the table is wrong.**
- Input: with the built-in questions, record `hu:s=`, `mu:s=` and `lu:s=`. At question 58, ice (iːs), record `es i:s=`, and answer 1, the same word.
- Right: iː is iː and s is ʃ, with e and s added. Final s is then ʃ in 4 words, and there's nothing to ask again. NOTES.md says that an article "counts as added sounds, and isn't paired with the reference", and its rule 4 allows asking again only where a pattern is broken. `i:s=` alone is paired like that, and `e=s i:s=` isn't asked again.
- Seen: the form pairs iːs with `es`, lists the noun's iː and ʃ as added, and says to ask again. The export has "s (word-final) is s and usually ʃ", and its table has iː as e, and s as s, an exception.
- It also happens with no sign at all. With the questionnaire `egg,ei`, record `e=s a:` as the same word. The table has ei as ə, and aː as added. Without the article it has ei as aː.

**2. The export puts an apostrophe inside a remark.** This is minor, and the book itself is right.
- Input: record an answer, save the remark `old,-li` on it, and press Ctrl-E.
- Right: the cell is `old,-li`. Rule 11 in NOTES.md has a remark come back exactly as typed. The one exception is a ' *before* a cell that would run as a formula.
- Seen: the cell is `old,'-li`. Likewise `old,+rare` becomes `old,'+rare`, and `'-li` becomes `''-li`. With a space after the comma, `old, -li in the plural` is unchanged.

### For the owner to decide
The first four are gaps that README.md or NOTES.md names.
- **A different word with the same consonants becomes evidence without a question.** `blat` (leaf) for bluot, `we<lt` (world) for wald and `hund` for hand are each exported as the same word and as evidence, unless she presses Ctrl-D. SPEC.md says that a different word never counts.
- **So does an answer whose reference is corrected to such a word.** Record `han>` for hand, and correct the reference to `hund`. Nothing is asked, and the table has u as a, from haŋ.
- **One question with two odd variants undoes a pattern.** Record `hu:s`, `mu:s`, `lu:s` and `faus=t`, and then `fous=t` as a second variant. Three words stand against one, but that one counts twice, so uː is unsettled and neither variant is worth asking again any more.
- **An export that's used as a questionnaire repeats its questions.** `--questions` accepts `transcriptions.csv`, and makes a question of each row. If house had three answers, the new book asks it three times, and huːs alone then makes a pattern.
- **Quitting doesn't notice that the book has gone.** Record two answers, and from outside remove `book.json` or put back an older copy. Ctrl-Q then exits with 0 and says nothing, and the answers that the window still had are lost. There's a warning about a replaced file only if she changes something or exports first.

## 2027-01-07, at 2e95a69

The code is as it was at the last review, so its two bugs still stand. I ran the built program on a terminal, and tried:
- two whole interviews on the built-in questions, one with a single regular change and one in Bernese, and the alignments of 70 dialect forms
- questionnaires in Latin-1 and UTF-16, with tabs, bare CRs, odd headers, blank rows and an escape sequence in a prompt
- remarks with emoji, joiners, Hebrew and 300 accents on a letter, through reopening, the export and a signal
- a file size limit, a folder that's removed, and restoring a book from what's printed at the end
- Ctrl-Z and `fg`, unusual keys, bytes that aren't UTF-8, and screens from 0 by 0 to 1,000 by 1,000

I found no lost data and no panic.

### Bugs

**1. With the built-in questions, a wholly regular speaker is asked again about salt, sack and lake.**
- Input: answer all 60 questions with the reference word itself, but with ʃ for the s that starts stier, spɛkː, stuol, stokː, spatə, stein, straːsə and sneː. Four answers are enough to see it: `s=tier` at question 26, `salts` at 31, `s=pe<k:` at 35 and `s=tuol` at 38.
- Right: there's nothing to ask again. This speaker has ʃ before a consonant in 8 words of 8, and s before a vowel in 3 of 3, as Swiss speakers generally do. SPEC.md suggests asking again where the speaker breaks a pattern, and so does rule 4 in NOTES.md. Inside a word, the program does tell s before a consonant from s before a vowel.
- Seen: the top says "3 to ask again". The export marks salts, sakː and seː "ask again", with "s (word-initial) is s and usually ʃ", and the table calls s as s an exception. The Bernese interview has the same three.
- This meets README.md's definition of a pattern, if "word-initial" is one position. I count it as a bug because any full interview with an ordinary speaker will have it, and the exported table is misleading.

**2. An l that has become u is taken into the vowel before it, so a regular answer is called a departure and the table is wrong.** No article is involved.
- Input: with the built-in questions, record `fu:s` at question 7, `blu:t` at 8 and `bru:de=r` at 17. At question 38, chair (stuol), record `s=tu:u`, and answer 1, the same word.
- Right: uo is uː and l is u. Then uo is uː in 4 words, and there's nothing to ask again. NOTES.md names l to u as a usual change, so the form needn't ask whether it's the same word either. `s=tu:w`, `s=tu:.u` and `s=tue=u` all have their l paired like that.
- Seen: the form pairs uo with uːu and l with ∅, and says to ask again. The export has "uo (non-final) is uːu and usually uː", and its table has final l as dropped.
- It also happens where there's no pattern to give a sign. With the questionnaire `rope,seil`, record `se:u` as the same word. The table has ei as eːu, and l as ∅.

### For the owner to decide
- **Withdrawing a different word forgets the ruling.** At hand, type `hund`, and press Ctrl-D and Enter. Go back, withdraw it, and record `hund` or `hunt`. Nothing is asked, and it's exported as the same word and as evidence. NOTES.md says that the form asks "once a question has had a different word", and that a spelling "keeps its ruling". That holds only while the answer is in the book, whereas a note of prompted outlasts a withdrawal.
- **A position ignores which consonant is beside a sound.** With haŋ, xiŋ, huŋ and waŋ, final d is usually ∅, so `waud` for wald is worth asking again, though d is dropped only after n. The Bernese interview ended with 8 of its 60 answers to ask again, counting the three in bug 1.
- **A long word's alignment is cut off.** At 80 columns, the form shows the first ten sounds of stiegənhuːsfɛnstərbrɛt and then "…". README.md tells her to look at the alignment before she asks again.
- **The header `prompt, reference` is refused** with "it needs the columns prompt and reference", though NOTES.md says that the spaces around a cell aren't part of it. So is `Prompt,Reference`. Nothing is lost.
