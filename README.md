# Scholarship Scoring Rounds

A web page for one reader with too many applications. It shows one anonymous answer at a time, keeps the lowest and highest total that each applicant could still reach, and stops asking about anyone whose place inside or outside the awards is certain. In the built-in sample of 200 applications, that skips almost half of the reading.

It has no server, and keeps everything in the browser. It's written in Stet, whose pages are experimental, and has only been tried in Chromium.

    stet run --watch    # serves the page, and needs Node 22.15 or later
    stet test           # runs the tests
    stet prove          # checks the proofs
    stet release        # writes the site to site/dist

## Using it

1. **Paste** the answers from a spreadsheet, with a row of headings and a row for each applicant, and tick the columns that hold the applicant's name. Paste a guide whose questions match those headings, as in `Need | 3 | 5 | A specific gap in funding`, which is a weight of 3 and marks from 0 to 5. Only the start button starts the reading, and Enter in a field doesn't. Or try the sample, where a stand-in can score a round or a batch for you.
2. **Read.** Each round is one question, in its own shuffled order, and those worth the most points come first. Read whole rounds, or the leaders first. Click a mark or press its key. Z undoes.
3. **Correct** a mark under Marks, where you can search the answers, or under Applicants.
4. Under **Awards**, settle any tie, reveal the names, and print or download the results. Each early exit is explained there. Once the names are showing, the download has everyone's email and other details, and so does an opened applicant.

The ⋯ menu changes the number of awards, downloads a backup, or erases the competition.

## The order of the reading

The form and Read offer two orders. With **Whole rounds**, which starts chosen, the next answer is from the first round that has any left. **Leaders first** usually saves reading, but you'll know that its early batches come from strong applicants. Given the same marks, both end with the same people safe, tied and out.

Leaders first reads the first round whole, and then batches, each of one question. The batch size is a whole number from 1 to 100, and starts at 20. Any other is refused.

- Those who are in the running and have an unread answer are ranked: the greatest highest total first, then the greatest lowest total, then the smallest applicant number. Each one's next question is their first unread, in the order of the rounds.
- A batch's question is the next question of whoever ranks first. Its members are the best ranked with that same next question, up to the batch size. They come in shuffled order, and Read says how many are left.
- The members are fixed when the batch begins. A mark, a correction or a new number of awards adds nobody. A member is skipped while safe or out, and anyone else who's restored waits for a later batch.
- When no member is left to read, the batch is over, and the next is drawn from the marks as they are then. A member who's restored after that waits like anyone else.
- You can change the order or the size at any time. That drops the current batch, and leaves the marks, the picks and the showing of names alone. Undo doesn't take it back, and it's never listed as a change after the names were seen. Choosing what's already chosen changes nothing.
- On Read, a size that you've typed takes effect when you press Enter or its button, or switch the order. Just leaving the field doesn't set it, so the answer can't change under a click on a mark.
- Undo returns to the batch and the answer that you had before that mark or correction. Going back past a change of order or size, it draws a new batch. Past a change of awards, it does so only if the old batch has nobody left to read.
- A reload and a backup keep the order, the size, the batch, the answer on screen and what Undo returns to. Competitions and backups from before there was a choice open in whole rounds, at the same answer. The sample starts in whole rounds too, whatever is on the form.

## Applicants' details

An applicant's details, such as their email, phone and school, are their cells in every column that has a heading, and is neither ticked as the name nor in the guide. The form lists those headings as kept but not scored. Columns with no heading are dropped.

**A reload and a backup keep the details. To leave a column out, delete it before pasting.** A backup file has them even while the names are hidden.

- **Details show only while the names do,** since an email or a school can say who someone is. Until you reveal the names, and whenever they're hidden again, an opened applicant has none, and their cells in the download are blank, as Name and Sheet row are.
- The download has a column for each, just after "Sheet row", in the sheet's order and under the sheet's heading. Two with the same heading both stay. Every applicant's details are on their row, whether or not they won, and a blank cell stays blank.
- As with a name, a cell that could run as a formula is downloaded with a ' before it. Others are written as they are, so a spreadsheet may take a phone number that's all digits for a number, and drop its leading 0 or +. Import that column as text.
- When you open an applicant, their details are above their answers, each with its heading. Blank ones are left out. They're never on a winner's card or a printout, even one of an opened applicant.
- Details make no difference to what you're asked to mark, or to who wins. So a school that's named in an answer isn't blacked out.
- The sample has no details, and nor have competitions and backups from before they were kept.

## Changes after the names were seen

Marks, picks and the number of awards can still be changed after the names are revealed, and the results say so.

- The page remembers the marks, the number of awards and the winners as they were at the first reveal. Hiding the names, revealing them again, Undo, a reload and a backup all keep that.
- Under "Changed after the names were seen", Awards lists whatever differs now, on screen and in print: each mark, then and now, either of which may be "unread"; the number of awards, then and now; and who gained or lost an award. Gains and losses are listed only while the awards are decided.
- Something that's been put back as it was isn't listed. With no differences, there's no such section.
- The download has the same in its last column, on each applicant's row. A changed number of awards goes beside each gain or loss, so it isn't there while the awards are undecided.
- While names are hidden, all of this goes by applicants' numbers.
- A competition that was saved before the page kept this record counts from the state in which it's opened if its names are showing, and otherwise from its next reveal.

**Going back to a backup from before the reveal, or starting again, leaves no trace.**

## Applying twice

Two people can share a name, so rows with the same name are pointed out and never refused. Each is still an applicant, and each can win.

- Names are the same if they differ only in case, or in how much space is between their words. Blank names never match. **Other spellings aren't caught,** such as "Lee, Ada", "AdaLee" or "Adá Lee" for "Ada Lee". Spellings with the same capitals do match, such as "Strauß" and "Strauss", or "Yılmaz" and "Yilmaz".
- The form lists each such group by its sheet rows, as soon as the name's columns are ticked.
- While names are showing, a winner whose name is also on other rows has a note of those rows: on screen, in print, and at the end of their "Why" in the download. Nothing hints at it while names are hidden.

## What asks first

- An Undo that would clear picks from a tie asks first, by key or by button. Declining changes nothing, and cleared picks don't come back. Any other Undo is immediate. If another tab changes the marks, picks or awards while you're being asked, a yes undoes nothing, and the page says so.
- Saved work that can't be read may hold applicants' names. Its warning, on the first screen, has a button that erases all of it and nothing else, after asking. Any that turns up while you're being asked stays, with its warning.
- Erasing a competition asks too, and leaves unreadable work alone.

## How pasted text is read

- A guide needs no header. If it has one, its second and third cells have to name the weight and the full marks, in either order, in words such as "Weight", "Multiplier", "Out of" or "Max". Any other first row with words for its numbers is refused.
- A guide is split at whichever of bars, tabs, commas or semicolons gives its top rows their two numbers, so that a refusal names the row that's at fault. Guidance that's typed on a second line is a row of its own, and is refused.
- Cells from the clipboard are refused if one opens a quote and doesn't close it, or if a quoted cell's lines could each be a whole row. The message names the row, and the same sheet can be opened as a CSV file. A cell that's all in quotes loses them.
- Between bars that are typed with spaces, a quote is only text.
- Between commas or semicolons, quotes follow CSV's rules. So if you type that way by hand, check the form's summary: a quote that's left open runs on to the next, taking any rows between, and `Need, 2,5, 5` is a weight of 2.
- What's in the form stays until you start with it, even while you try the sample. It isn't saved, so the browser asks before the tab is reloaded or closed.

## Where names come from

As soon as the answers can be read, their headings are listed beside them, for you to tick the columns that hold the applicant's name. **A name in a column that you didn't tick isn't hidden.**

- A column starts ticked only if it's headed just "Name" and no other heading contains "name", ignoring case in both. With none ticked, the page won't start.
- The name that's hidden in an applicant's answers, and revealed at the end, is the ticked cells of their own row, in the sheet's order, joined by spaces, with blank ones left out. The form shows the first applicant's.
- A ticked column is never given to you to mark. A guide that has it is refused, and a drafted guide leaves it out. Any other column can be scored, whatever its heading. Ticking doesn't rewrite a guide that's already there, so tick before you draft.
- Your ticks stay while the headings stay exactly the same, and different headings start afresh. While the box is empty or can't be read, as when a row is half typed, the ticks are kept for the next sheet that can be.

## What's blacked out

While names are hidden, each answer has its writer's own name blacked out, and any word with an @ in it. Case and accents make no difference. The rest is left as it was written.

- The whole name is hidden, initials included, whatever spaces or punctuation are between its letters, in the sheet or in the answer. So is the name turned round, as in "Lee, Ada J." That holds even where its letters meet by chance, as in "a long way" for A. Long. Commas and the like are left where they were.
- Each part of the name is hidden where it's a whole word, and so is a word that's made of the parts run together. In a script with no capitals, a part is hidden inside a longer word too.
- A surname such as O'Brien or DeLuca is hidden whole by itself, whether or not the sheet or the answer has its apostrophe, or a space before its second capital. A contraction isn't taken for one, so "I'm" shows for Grace Im, unless it comes straight after "Grace".
- An emoji, or a character of another script, ends a word as a space does.

**These are missed:**

- A word in lower case that isn't next to another part of the name, such as "will" or "o'brien", and an initial or a one-character name that stands alone.
- A longer word that contains the name, such as "Canada" or "adaleeart.com" for Ada Lee.
- Other forms of the name, such as a nickname, "the Lees", "Ольги" for Ольга, or 민수 for 김민수.
- Anything else that identifies someone, such as a school or a phone number.

A notice of a correction or a new number of awards uses names only while they're showing. It then has an OK button, and goes at once if they're hidden or the competition is erased, in this tab or another.

## Where the brief was silent

- An answer earns its mark times its weight. So of two questions with the same weight, one that's marked out of 10 counts for twice as much as one that's out of 5.
- A guide is in percent if any weight, or the weights' heading, has a %. It's refused unless all its questions have the same full marks, since the percents wouldn't be their shares of the total. They needn't add up to 100. The word "percent" doesn't count as a %. A competition or a backup that was begun with such a guide keeps its totals.
- Reading stops for certain winners too. Their totals may be ranges, so the winners aren't ranked. Any skipped answer can be read and marked anyway.
- An explanation uses the marks as they are now, and not as they were when the applicant left. Its numbers have commas, as in 4,000. The download's columns of totals, and a sheet's row numbers, are plain digits.
- A blank answer is shown for marking like any other.
- Marks can still be corrected after the names are revealed. The names hide again if that leaves something to read or a tie to settle. Picks from a tie are cleared if anyone's standing, or the number of awards, changes, or if Undo leaves something to read. Undo takes back only marks, so it doesn't restore picks that were cleared.
- Weights are whole numbers up to 1,000, and full marks go up to 100. A fraction is refused, and never rounded. There have to be fewer awards than applicants. The answers and the guide can't be changed once the reading has begun.

## Limits

- Nobody can be withdrawn, so a winner who declines is still listed.
- A row with only a filled-down cell, such as an unticked checkbox's FALSE, counts as an applicant.
- A detail can have the heading of one of the results' own columns, such as "Award". The download then has two columns with that heading, and the detail's comes first.
- The printout has the essays of those in a tie, whether or not they were picked.
- Opening a file replaces what's in its box, and a new number of awards clears your picks. Neither asks first.
- Space or an arrow key works the last control that was clicked, so it may undo a mark or switch the order when you meant to scroll.
- "Weight (percent)" means plain multipliers, since only a % puts a guide in percent.
- Totals outside explanations have no commas, as in "scored out of 200000".

## The rules, and what's proved

These are proved for any marks, weights and number of applicants, of the code in site/src/rules and site/src/intake. The proofs don't cover reading the pasted text, blacking out names, saving, or what's drawn and downloaded: see "Where the proofs stop", below.

An applicant is **safe** if they're certain of an award, **out** if they're certain to miss one, and otherwise **in the running**. That's their *standing*. The awards are **decided** once the reading is over and any tie is settled.

### Who wins

| Rule | Where |
|-|-|
| An applicant's lowest total counts each unread answer as zero, and their highest counts it as full marks. Both are exact whole numbers, and can't overflow. | scores.stet |
| An applicant is out exactly when full marks on every unread answer couldn't tie for an award. That goes by the marks as they are now, so a correction restores anyone who has a chance again. | scores.stet, standing.stet |
| The totals given as "Safe with more than" and "Out if they can't reach" agree with everyone's standing. | scores.stet |
| However the unread answers would have been marked, whoever is out would have lost outright, and whoever is safe would have won outright. | promises.stet |
| Given the same marks and number of awards, the reading ends with the same people safe, tied and out, whatever the order or the batch size, and however often you switch. | promises.stet |
| Those who are still in the running when the reading ends all have the same total, and there are awards for some of them but not for all. | ties.stet |
| The winners are those who are safe, and your picks from that tie. There are never more winners than awards, and exactly as many once it's decided. Nobody who's out wins, and no application wins twice. | judging.stet |
| Each applicant has one explanation, and its figures are right: their standing, their totals, their unread answers, how many others already beat their highest total, and how many could reach their lowest. | accounts.stet |
| The early exits are exactly those who are safe or out with an answer unread, and each is listed under their own reason. | accounts.stet |

### What you're asked to read

| Rule | Where |
|-|-|
| You're asked only for an unread answer from someone in the running, and you're asked as long as any is left. You're never asked while the names are showing. | rounds.stet, competition.stet |
| The rounds go from the question worth the most points to the one worth the fewest, with equals in the guide's order. Outside a batch, the next answer is from the first round that has any left. | rounds.stet, competition.stet |
| Each round's counts of read, left and skipped answers are exact. | rounds.stet |
| There are batches only with leaders first, and one is drawn only when the first round has nothing left. Its question and its members follow the ranking under "The order of the reading". | batches.stet, competition.stet |
| In a batch, you're asked only for its members' answers to its question, and the count of those left is exact. | batches.stet, competition.stet |
| A batch keeps the same members while any is left to read, unless you undo, or change the order or the size. The next is drawn from the marks as they are then. | competition.stet |
| Only your choice changes the order or the size, so Undo doesn't. A new choice drops the batch, and the same one keeps it. Neither changes the marks, the picks or whether names are showing. | competition.stet |
| Undo returns to the batch in which that mark was given. It draws a new one if the old has nobody left to read, or if you've since changed the order or the size. That you see the same answer again is only tested. | schedule.stet, competition.stet |

### Marks, picks and Undo

| Rule | Where |
|-|-|
| A mark has to be from 0 to full marks, and any other changes nothing. Giving or correcting one sets that answer's mark and no other. | scores.stet, judging.stet, competition.stet |
| Undo takes back the latest mark or correction, and changes no other mark. | judging.stet, competition.stet |
| When a mark changes, your picks stay if nobody's standing changes and nothing is left to read. Otherwise they're cleared. | judging.stet, competition.stet |
| A new number of awards clears the picks and keeps the marks. The same number, or a refused one, changes neither. | judging.stet, competition.stet |
| The check before an Undo is always right about whether it would clear picks. That the page then asks is only tested. | judging.stet |
| Showing or hiding the names leaves the marks and picks alone. Nothing that you do in a competition changes its applications, questions or weights. | competition.stet |

### From the sheet to the applicants

| Rule | Where |
|-|-|
| Every row under the headings becomes an applicant. A sheet is refused if it has no such row, or has one with too many cells or too few. | answers.stet |
| A sheet and a guide are accepted exactly when some column is ticked as the name, each question matches just one column, which isn't ticked, and there's at least one award and fewer than there are applicants. | answers.stet |
| An applicant's name is exactly the ticked cells of their own row. Each of their answers is from that row too, and from the column that matches its question. | answers.stet |
| An applicant's details are exactly their own row's cells in the other columns that have a heading. They're in the sheet's order, each under its own heading. | answers.stet |
| If a guide in percent is accepted, each question's share of the total is in proportion to its weight. That the weight is the number which was typed, that the weights' heading is recognized, and that other guides aren't refused, are only tested. | guide.stet |
| Ticks stay while the headings are the same, and otherwise start afresh. | ticks.stet |
| A competition begins with the questions, weights, full marks, number of awards, order and batch size that were given. Nothing is marked or picked, and the names are hidden. | answers.stet, competition.stet |
| Shuffling loses nobody, and keeps each name with its own answers and details. | competition.stet |

### Names and details

| Rule | Where |
|-|-|
| Names show only while the awards are decided and you've asked for them. Otherwise applicants go by their numbers, their details are blank, and no shared name is pointed out. | competition.stet |
| The name and details that are revealed for an applicant are their own. | competition.stet |
| The answer that you mark is that applicant's answer to that question. While names are hidden, it first goes through the blacking out, with their own name. **That the name is then gone isn't proved, and isn't always so.** | competition.stet |
| Details make no difference to which answers you're asked to mark, to their words, or to who wins. | competition.stet |
| Rows that have the same name are grouped together, and never with another name or a blank one. Which names count as the same, and that every row is looked at, are only tested. | namesakes.stet |

### What changed after the reveal

| Rule | Where |
|-|-|
| The first reveal fixes the marks, number of awards and winners that the results are compared with, and nothing that you then do in that competition alters them. One that was saved with its names showing and no such record is compared with how it was when it was opened. | competition.stet |
| No change is listed before the first reveal. After it, the list has exactly the marks and the number of awards that differ, with their values then and now. While the awards are decided, and only then, it also has exactly who gained or lost one. | revisions.stet, competition.stet |
| The changes for an applicant's row are exactly their own, with any change in the number of awards if they gained or lost one. | revisions.stet |

### Erasing

The page erases a competition, or unreadable work, only after you've said yes to a question. That's proved in app.stet, of `desk.erase` and `desk.erase_unreadable`, and rests on Stet's experimental model of a page. That the right work goes is only tested. No proof says that other code can't remove it, but package.stet lets no file except desk.stet use the browser's storage.

### Where the proofs stop

- **Reading the pasted text is only tested.** That includes splitting it into rows and cells, dropping blank rows, numbering the sheet's rows, reading the guide's numbers, and telling whether a heading matches a question. So check the form's summary.
- **Blacking out is only tested,** and an answer can still give its writer away. "What's blacked out" lists what it's known to miss.
- **What's drawn, printed and downloaded is only tested.** The proofs cover the values that the screens are given. They don't cover the sentences around them, or that a screen or a button uses the right rule with the right values. Nor does every press reach the rules: Read ignores a mark that comes within 0.4 seconds of the last, in case a key has bounced.
- **Saving, reloading and backups are only tested.** The rule on hiding names doesn't cover them: a backup file always has the names and details in it.
- The proofs don't rule out a step that stops with an error, except in adding up a total.

## What's checked at run time

- A saved competition or a backup is checked as it's read, against the rules that the proofs rely on: marks on their scales, an answer for each question, a detail for each kept heading, picks only from a real tie, names showing only once it's decided, a batch size from 1 to 100, batches of real questions and applicants within that size, and a first reveal that was decided, on the same scales and with as many applicants. One that breaks any is refused. A mark that was changed by hand to another valid mark isn't noticed, and nor is an edited detail, a first reveal that was taken out by hand, or a batch whose members were swapped for others.
- Indexes and `require` lines that the compiler hasn't proved are checked on each call. If one fails, that event is undone, or that view is left blank.

## What's only tested

- Reading the pasted sheet and guide, which is tried on generated ones too, which headings count as the same, and drafting a guide.
- Which column starts ticked, and that the form passes on the ticks that it shows.
- That the orders of applicants and answers are shuffled, in a batch too, and that every answer which is asked for could alter the awards. That last is tried on small generated competitions, in whole rounds.
- That Undo and a reload bring back the same answer, and that leaders first saves reading, which is tried on two examples. schedule.tests also compares the batches with a plain model, through generated marks, corrections, switches, changes of awards and Undos.
- Blacking out an applicant's own name, and email addresses, inside their answers, and leaving the rest alone. masking.tests puts generated spaces and punctuation between the letters of names in several scripts, and generated characters beside them.
- The wording of the explanations, and of the changes after the names were seen, and that no change is listed twice.
- Which names count as the same, that the form and the results look for them in every row, and which rows a winner's note gives.
- The downloaded results. report.tests compares them with a plain model, from a pasted sheet through generated moves and reloads. It also checks that while names are hidden, the results stay the same if applicants are renamed to share a name, or a detail is changed.
- That each applicant's details are put on their row of the download and above their answers, under the right headings, that none can run as a formula, and that none is printed.
- That a notice goes when the names are hidden.
- All that the page draws, and that each control makes the move that it names.
- Saving, reloading and backups. If two tabs save at the same moment, the later save wins, and the other tab's move is lost. If each has begun its own competition, both are kept, and the one with more marks shows until it's erased. A real one comes before the sample.

## The code

In site/src, rules/ has the rules, with no vars or views. intake/ reads what's pasted, sample/ makes up the sample, desk.stet has the saved state, and views/ has the screens.

The page uses Stet's look, data_table, tabs, dialog, menus, toasts, shortcuts, uploads and icons. It leaves out extra/undo, because the history of marks is saved with them, so that Undo outlasts a reload. It leaves out tooltips and the shortcuts' help sheet, because the few keys are shown under the marks. It leaves out combobox's MultiSelect for the name's columns, because plain checkboxes keep every heading in sight. The changes after the names were seen are a plain list and not a data_table, so that no search or page can leave one out of a printout.
