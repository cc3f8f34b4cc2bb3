# Reviews

## 2027-01-08, of fade41a

Two bugs, both of which show an applicant's full name during the blind reading. I saw no wrong total, standing or winner, and no detail on the wrong row.

### Bugs

For each, paste the sheet with the guide `Need | 3 | 5` and one award, start, and read the answers.

**1. A name with a one-letter part, such as O'Brien or a middle initial, shows in full.**

    Name,Need
    Sean O'Brien,my name is sean o'brien. See seanobrien.com or #SeanOBrien or linkedin.com/in/sean-obrien
    Ada J. Lee,thanks from ada j. lee at adajlee.com
    Ada Lee,my name is ada lee. See adalee.com or #AdaLee or linkedin.com/in/ada-lee

- Right answer: the name is blacked out in all three rows. SPEC.md has the names hidden. README.md says that any word "made of the name's parts run together" is hidden, and excuses lower case only when it "isn't next to another part" of the name.
- What it did: the third row's name is blacked out everywhere. The first two answers are shown exactly as they were written, on Read and under Marks. So are `mariadsouza.com` and `maria d'souza` for Maria D'Souza.

**2. A name shows if the answer has a space or an apostrophe inside it that the sheet doesn't.**

    Name,Need
    山田太郎,山田 太郎と申します。
    김민수,저는 김 민수입니다
    MaryAnn DeLuca,I am Mary Ann De Luca.
    Sean OBrien,The O'Brien farm

- Right answer: each is blacked out. It's the applicant's own name, letter for letter, and isn't a nickname, lower case or a lone initial, which are the ways of writing it that README.md says are missed. Japanese and Korean names are commonly written both with the space and without.
- What it did: all four answers are shown exactly as they were written. The other way round works: with `山田　太郎` or `Jan de Vries` in the sheet, `山田太郎` and `deVries` are blacked out.

### For the owner to decide

I saw each of these. They may be deliberate, but each could hurt someone.

1. **Should weights in percent be shares of the total?** With `Need | 60% | 5` and `Plan | 40% | 10`, full marks for Plan alone (400) beat full marks for Need alone (300). That follows "mark times weight", but the % is dropped without a word, and the 40% question decides 57% of the total.
2. **Should phone numbers be guarded in the download?** `07700900123` and `+447700900123` are written as they are, and README.md warns that a spreadsheet may drop the 0 or +. I had no spreadsheet to open them in. Other details gain a ', even inside the cell: `+1-555-0101` becomes `'+1-555-0101`, and a line `- Chess` in a list becomes `'- Chess`. A mail merge would print those.
3. **Should a detail be allowed the heading of one of the results' own columns?** A sheet with a column "Award" gives a download with two, the applicant's first. Someone who lost had "yes" in the first and "no" in the second, so a mail merge by heading could congratulate them.
4. **Should the printout have the essays of those in a tie?** After the reveal it has them in full, for those who weren't picked too, with any email address that's written in them. Details are kept off it.
5. **Should a new number of awards warn that it clears your picks?** Going from 1 to 2 cleared a pick. The dialog said "Your marks are kept", and the notice said "Nobody's standing has changed". An Undo that does the same asks first.
6. **Should a mark that's ignored say so?** One within 0.4 seconds of the last is dropped silently. Four quick presses of 0, as for a run of blank answers, marked two.
7. **Should a backup that's been edited be noticed?** With the first reveal deleted from the file, it opens with the changed mark and no "Changed after the names were seen".

These gaps are as README.md describes them, and earlier tickets accepted them. They're listed because they can still do harm.

- A nickname, a school, a phone number and a lone name in lower case all show in an answer.
- "Ada Lee" and "Lee, Ada" took both of two awards, with no warning.
- A backup from before the reveal lets marks be changed with no trace.
- In a sheet typed with commas, an open quote turned four applicants into two. `Need, 2,5, 5` is a weight of 2.
- Of two marks given in two tabs at the same moment, one is lost.

### What I tried

All of it was on the built site in Chromium, but for the generated sheets, which went straight to the code that splits them.

- 34 random competitions against a model of my own, through marks, corrections, Undo, both orders, new numbers of awards, picks, the reveal, reloads and backups. The standings, the answers asked for, and the download's totals, details and changes all agreed.
- 60,000 generated sheets, as clipboard cells, CSV and TSV, crowded with quotes, line breaks and separators. 25 were misread without being refused. In 21 the wrong separator was chosen, which garbles the headings on the form, and in 4 stray quotes in neighboring cells paired up. I don't count those, since no real sheet is likely to look like them. By hand: files that were cut short, doubled, in other encodings or with blank rows, and odd guides.
- About 50 pairs of a name and an answer, in several scripts.
- Keys in menus, dialogs and fields, held keys, and typed marks that are off the scale.
- Two tabs, a frozen tab, Back, a reload straight after a mark, failing saves, damaged backups, erasing and restoring, formulas in details, the print styles and a phone's width.
- 200 applicants with five 600-word essays, 2,000 with five of 300 words, and 10,000 with short answers. A mark took a third of a second at most. The slowest steps took about 5 seconds, for 2,000: opening the file, and opening or correcting under Marks.
