# Reviews

## 2027-01-08, of fade41a

Two bugs, both of which show an applicant's full name during the blind reading. I saw no wrong total, standing or winner, and no detail on the wrong row.

### Bugs

For each, paste the sheet with the guide `Need | 3 | 5` and one award, start, and read the answers.

**1. A name with a one-letter part, such as O'Brien or a middle initial, shows in full.**

    Name,Need
    Sean O'Brien,my name is sean o'brien. See seanobrien.com or #SeanOBrien or linkedin.com/in/sean-obrien
    Ada J. Lee,thanks from ada j. lee at adajlee.com
    Ada Lee,my name is ada lee. See adalee.com or #AdaLee or linkedin.com/in/ada-lee

- Right answer: the name is blacked out in all three rows. SPEC.md has the names hidden. README.md says that any word "made of the name's parts run together" is hidden, and excuses lower case only when it "isn't next to another part" of the name.
- What it did: the third row's name is blacked out everywhere. The first two answers are shown exactly as they were written, on Read and under Marks. So are `mariadsouza.com` and `maria d'souza` for Maria D'Souza.

**2. A name shows if the answer has a space or an apostrophe inside it that the sheet doesn't.**

    Name,Need
    山田太郎,山田 太郎と申します。
    김민수,저는 김 민수입니다
    MaryAnn DeLuca,I am Mary Ann De Luca.
    Sean OBrien,The O'Brien farm

- Right answer: each is blacked out. It's the applicant's own name, letter for letter, and isn't a nickname, lower case or a lone initial, which are the ways of writing it that README.md says are missed. Japanese and Korean names are commonly written both with the space and without.
- What it did: all four answers are shown exactly as they were written. The other way round works: with `山田　太郎` or `Jan de Vries` in the sheet, `山田太郎` and `deVries` are blacked out.

### For the owner to decide

I saw each of these. They may be deliberate, but each could hurt someone.

1. **Should weights in percent be shares of the total?** With `Need | 60% | 5` and `Plan | 40% | 10`, full marks for Plan alone (400) beat full marks for Need alone (300). That follows "mark times weight", but the % is dropped without a word, and the 40% question decides 57% of the total.
2. **Should phone numbers be guarded in the download?** `07700900123` and `+447700900123` are written as they are, and README.md warns that a spreadsheet may drop the 0 or +. I had no spreadsheet to open them in. Other details gain a ', even inside the cell: `+1-555-0101` becomes `'+1-555-0101`, and a line `- Chess` in a list becomes `'- Chess`. A mail merge would print those.
3. **Should a detail be allowed the heading of one of the results' own columns?** A sheet with a column "Award" gives a download with two, the applicant's first. Someone who lost had "yes" in the first and "no" in the second, so a mail merge by heading could congratulate them.
4. **Should the printout have the essays of those in a tie?** After the reveal it has them in full, for those who weren't picked too, with any email address that's written in them. Details are kept off it.
5. **Should a new number of awards warn that it clears your picks?** Going from 1 to 2 cleared a pick. The dialog said "Your marks are kept", and the notice said "Nobody's standing has changed". An Undo that does the same asks first.
6. **Should a mark that's ignored say so?** One within 0.4 seconds of the last is dropped silently. Four quick presses of 0, as for a run of blank answers, marked two.
7. **Should a backup that's been edited be noticed?** With the first reveal deleted from the file, it opens with the changed mark and no "Changed after the names were seen".

These gaps are as README.md describes them, and earlier tickets accepted them. They're listed because they can still do harm.

- A nickname, a school, a phone number and a lone name in lower case all show in an answer.
- "Ada Lee" and "Lee, Ada" took both of two awards, with no warning.
- A backup from before the reveal lets marks be changed with no trace.
- In a sheet typed with commas, an open quote turned four applicants into two. `Need, 2,5, 5` is a weight of 2.
- Of two marks given in two tabs at the same moment, one is lost.

### What I tried

All of it was on the built site in Chromium, but for the generated sheets, which went straight to the code that splits them.

- 34 random competitions against a model of my own, through marks, corrections, Undo, both orders, new numbers of awards, picks, the reveal, reloads and backups. The standings, the answers asked for, and the download's totals, details and changes all agreed.
- 60,000 generated sheets, as clipboard cells, CSV and TSV, crowded with quotes, line breaks and separators. 25 were misread without being refused. In 21 the wrong separator was chosen, which garbles the headings on the form, and in 4 stray quotes in neighboring cells paired up. I don't count those, since no real sheet is likely to look like them. By hand: files that were cut short, doubled, in other encodings or with blank rows, and odd guides.
- About 50 pairs of a name and an answer, in several scripts.
- Keys in menus, dialogs and fields, held keys, and typed marks that are off the scale.
- Two tabs, a frozen tab, Back, a reload straight after a mark, failing saves, damaged backups, erasing and restoring, formulas in details, the print styles and a phone's width.
- 200 applicants with five 600-word essays, 2,000 with five of 300 words, and 10,000 with short answers. A mark took a third of a second at most. The slowest steps took about 5 seconds, for 2,000: opening the file, and opening or correcting under Marks.

## 2027-01-08, of 64aefc3

A second review of the same code, which looked where the first didn't. It found one more way in which a name shows during the blind reading. The two bugs above are still open. I saw no wrong total, standing or winner.

### Bug

**3. A name shows if it comes straight after an emoji such as ❤️, ➡️ or ✔️.**

Paste this with the guide `Need | 3 | 5` and one award, start, and read the answers. Each of those three emoji has its usual second character, U+FE0F, which can't be seen.

    Name,Need
    Ada Lee,Thank you for reading ❤️Ada
    Ben Osei,Find me at ➡️BenOsei or ✔️Ben ✔️Osei
    Cy Park,Thank you for reading 💙Cy
    Eva Roth,チームリーダーEva Rothです

- Right answer: every name is blacked out. SPEC.md has the names hidden. These are spelled and capitalized as in the sheet, and none is a nickname, in lower case or a lone initial, which README.md says are missed.
- What it did: Cy's name is blacked out, but Ada's and Ben's answers are shown exactly as they were written, on Read, under Marks and in a tie. "Eva" shows too, after a Japanese word that ends in ー. So does "Ada" in `وAda Lee`, after the Arabic for "and".

### For the owner to decide

I saw each of these. They're numbered on from the first review's.

8. **Should other forms of a name be hidden, or listed in README.md as missed?** For Ольга Петрова, "от Ольги Петровой" shows in full, as Russian grammar changes the endings. So do the given names 민수 for 김민수 and 小明 for 王小明, and "the Lees" and `adaleeart.com` for Ada Lee.
9. **Should ordinary words that are also part of a name be blacked out?** The holes spoil the answer for the reader, and hint at the name. María de la Cruz loses every "de la" of a Spanish essay. For علي (Ali), the word for education, التعليم, loses its middle. Both follow README.md's rules.
10. **Should Enter on a name's checkbox start the competition?** With `First,Last,Need`, a guide, and First ticked, I tabbed to Last and pressed Enter. That started the reading without ticking it, and I was shown "I am [hidden] Lee". The only way back is to erase it and paste everything again.
11. **Should a row with no name and no answers be an applicant?** A column that's filled down, such as one of checkboxes, makes such rows. Two applicants and three rows with only `FALSE` were "5 applicants", with no warning. With three awards, the empty rows tied for the last.
12. **Should the keys that scroll an essay still work the last control that was clicked?** After I clicked Undo and gave a mark by its key, Space took that mark back. After I clicked "Leaders first" and gave a mark, the Down arrow switched to whole rounds, which drops any batch.
13. **Should opening a file ask before it replaces what's in the box?** Opening the answers' file in the guide's box by mistake replaced a typed guide, and Ctrl+Z didn't bring it back.

### What I tried

All of it was on the built site in Chromium. `stet test --js` also passes, for the tests that it can run.

- About 60 more pairs of a name and an answer, with emoji, invisible characters, inflections and mixed scripts. Turkish, Greek, Polish, Vietnamese and German names were hidden across capitals and accents.
- A paste that has a picture beside its text, as a spreadsheet's can. The same file opened twice, 28 odd guides, and 16 odd numbers of awards and batch sizes. Control characters, broken Unicode and HTML in cells, through a reload, a backup and the download.
- Killing the browser just after a mark, which kept it. Serving over plain HTTP, with two tabs, and clearing the site's data while it's open.
- The sample's stand-in, left running in a frozen tab or behind Back while another tab began a real competition. It never marked the real one. An erase can lose to the stand-in's save in another tab, as README.md says of any move.
- Keys as French, German and Russian keyboards send them, the number pad, and Ctrl, Alt and Shift. On a Russian layout, the Z key doesn't undo.
- Searching long answers and filtering by oddly written questions under Marks, and notices over an open applicant.
- Printing to PDF, in dark mode and with essays that cross pages. In the sample's tie, one heading after a page break touches the line above it.
- The shuffle, over 15 competitions. The order of reading didn't follow the applicants' numbers.
- 200 applicants with five long essays in English, Russian and Chinese, 200 with 40 questions, and 50 with 300. No step took 2 seconds. Typing the guide beside the largest sheets lags, by up to half a second a key.
