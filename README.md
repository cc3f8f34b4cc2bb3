# Scholarship Scoring Rounds

A web page for one reader with too many applications. It shows one anonymous answer at a time, keeps the lowest and highest total that each applicant could still reach, and stops asking about anyone whose place inside or outside the awards is certain. In the built-in sample of 200 applications, that skips almost half of the reading.

It has no server, and keeps everything in the browser. It's written in Stet, whose pages are experimental, and has only been tried in Chromium.

    stet run --watch    # serves the page, and needs Node 22.15 or later
    stet test           # runs the tests
    stet prove          # checks the proofs
    stet release        # writes the site to site/dist

## Using it

1. **Paste** the answers from a spreadsheet, with a row of headings and a row for each applicant, and tick the columns that hold the applicant's name. Paste a guide whose questions match those headings, as in `Need | 3 | 5 | A specific gap in funding`, which is a weight of 3 and marks from 0 to 5. Or try the sample, where a stand-in can score a round or a batch for you.
2. **Read.** Each round is one question, in its own shuffled order, and those worth the most points come first. Read whole rounds, or the leaders first. Click a mark or press its key. Z undoes.
3. **Correct** a mark under Marks, where you can search the answers, or under Applicants.
4. Under **Awards**, settle any tie, reveal the names, and print or download the results. Each early exit is explained there. Once the names are showing, the download has everyone's email and other details, and so does an opened applicant.

The ⋯ menu changes the number of awards, downloads a backup, or erases the competition.

## The order of the reading

The form and Read offer two orders. With **Whole rounds**, which starts chosen, the next answer is from the first round that has any left. **Leaders first** usually saves reading, but you'll know that its early batches come from strong applicants. Given the same marks, both end with the same people safe, tied and out.

Leaders first reads the first round whole, and then batches, each of one question. The batch size is a whole number from 1 to 100, and starts at 20. Any other is refused.

- Those who are in the running and have an unread answer are ranked: the greatest highest total first, then the greatest lowest total, then the smallest applicant number. Each one's next question is their first unread, in the order of the rounds.
- A batch's question is the next question of whoever ranks first. Its members are the best ranked with that same next question, up to the batch size. They come in shuffled order, and Read says how many are left.
- The members are fixed when the batch begins. A mark, a correction or a new number of awards adds nobody. A member is skipped while safe or out, and anyone else who's restored waits for a later batch.
- When no member is left to read, the batch is over, and the next is drawn from the marks as they are then. A member who's restored after that waits like anyone else.
- You can change the order or the size at any time. That drops the current batch, and leaves the marks, the picks and the showing of names alone. Undo doesn't take it back, and it's never listed as a change after the names were seen. Choosing what's already chosen changes nothing.
- On Read, a size that you've typed takes effect when you press Enter or its button, or switch the order. Just leaving the field doesn't set it, so the answer can't change under a click on a mark.
- Undo returns to the batch and the answer that you had before that mark or correction. Going back past a change of order or size, it draws a new batch. Past a change of awards, it does so only if the old batch has nobody left to read.
- A reload and a backup keep the order, the size, the batch, the answer on screen and what Undo returns to. Competitions and backups from before there was a choice open in whole rounds, at the same answer. The sample starts in whole rounds too, whatever is on the form.

## Applicants' details

An applicant's details, such as their email, phone and school, are their cells in every column that has a heading, and is neither ticked as the name nor in the guide. The form lists those headings as kept but not scored. Columns with no heading are dropped.

**A reload and a backup keep the details. To leave a column out, delete it before pasting.** A backup file has them even while the names are hidden.

- **Details show only while the names do,** since an email or a school can say who someone is. Until you reveal the names, and whenever they're hidden again, an opened applicant has none, and their cells in the download are blank, as Name and Sheet row are.
- The download has a column for each, just after "Sheet row", in the sheet's order and under the sheet's heading. Two with the same heading both stay. Every applicant's details are on their row, whether or not they won, and a blank cell stays blank.
- As with a name, a cell that could run as a formula is downloaded with a ' before it. Others are written as they are, so a spreadsheet may take a phone number that's all digits for a number, and drop its leading 0 or +. Import that column as text.
- When you open an applicant, their details are above their answers, each with its heading. Blank ones are left out. They're never on a winner's card or a printout, even one of an opened applicant.
- Details make no difference to what you're asked to mark, or to who wins. So a school that's named in an answer isn't blacked out.
- The sample has no details, and nor have competitions and backups from before they were kept.

## Changes after the names were seen

Marks, picks and the number of awards can still be changed after the names are revealed, and the results say so.

- The page remembers the marks, the number of awards and the winners as they were at the first reveal. Hiding the names, revealing them again, Undo, a reload and a backup all keep that.
- Under "Changed after the names were seen", Awards lists whatever differs now, on screen and in print: each mark, then and now, either of which may be "unread"; the number of awards, then and now; and who gained or lost an award. Gains and losses are listed only while the awards are decided.
- Something that's been put back as it was isn't listed. With no differences, there's no such section.
- The download has the same in its last column, on each applicant's row. A changed number of awards goes beside each gain or loss, so it isn't there while the awards are undecided.
- While names are hidden, all of this goes by applicants' numbers.
- A competition that was saved before the page kept this record counts from the state in which it's opened if its names are showing, and otherwise from its next reveal.

**Going back to a backup from before the reveal, or starting again, leaves no trace.**

## Applying twice

Two people can share a name, so rows with the same name are pointed out and never refused. Each is still an applicant, and each can win.

- Names are the same if they differ only in case, or in how much space is between their words. Blank names never match. **Other spellings aren't caught,** such as "Lee, Ada", "AdaLee" or "Adá Lee" for "Ada Lee". Spellings with the same capitals do match, such as "Strauß" and "Strauss", or "Yılmaz" and "Yilmaz".
- The form lists each such group by its sheet rows, as soon as the name's columns are ticked.
- While names are showing, a winner whose name is also on other rows has a note of those rows: on screen, in print, and at the end of their "Why" in the download. Nothing hints at it while names are hidden.

## What asks first

- An Undo that would clear picks from a tie asks first, by key or by button. Declining changes nothing, and cleared picks don't come back. Any other Undo is immediate. If another tab changes the marks, picks or awards while you're being asked, a yes undoes nothing, and the page says so.
- Saved work that can't be read may hold applicants' names. Its warning, on the first screen, has a button that erases all of it and nothing else, after asking. Any that turns up while you're being asked stays, with its warning.
- Erasing a competition asks too, and leaves unreadable work alone.

## How pasted text is read

- A guide needs no header. If it has one, its second and third cells have to name the weight and the full marks, in either order, in words such as "Weight", "Multiplier", "Out of" or "Max". Any other first row with words for its numbers is refused.
- Cells from the clipboard are refused if one opens a quote and doesn't close it, or if a quoted cell's lines could each be a whole row. The message names the row, and the same sheet can be opened as a CSV file. A cell that's all in quotes loses them.
- Between bars that are typed with spaces, a quote is only text.
- Between commas or semicolons, quotes follow CSV's rules. So if you type that way by hand, check the form's summary: a quote that's left open runs on to the next, taking any rows between, and `Need, 2,5, 5` is a weight of 2.
- What's in the form stays until you start with it, even while you try the sample. It isn't saved, so the browser asks before the tab is reloaded or closed.

## Where names come from

As soon as the answers can be read, their headings are listed beside them, for you to tick the columns that hold the applicant's name. **A name in a column that you didn't tick isn't hidden.**

- A column starts ticked only if it's headed just "Name" and no other heading contains "name", ignoring case in both. With none ticked, the page won't start.
- The name that's hidden in an applicant's answers, and revealed at the end, is the ticked cells of their own row, in the sheet's order, joined by spaces, with blank ones left out. The form shows the first applicant's.
- A ticked column is never given to you to mark. A guide that has it is refused, and a drafted guide leaves it out. Any other column can be scored, whatever its heading. Ticking doesn't rewrite a guide that's already there, so tick before you draft.
- Your ticks stay while the headings stay exactly the same, and different headings start afresh. While the box is empty or can't be read, as when a row is half typed, the ticks are kept for the next sheet that can be.

## Where the brief was silent

- An answer earns its mark times its weight. So of two questions with the same weight, one that's marked out of 10 counts for twice as much as one that's out of 5.
- Reading stops for certain winners too. Their totals may be ranges, so the winners aren't ranked. Any skipped answer can be read and marked anyway.
- An explanation uses the marks as they are now, and not as they were when the applicant left.
- A blank answer is shown for marking like any other.
- Marks can still be corrected after the names are revealed. The names hide again if that leaves something to read or a tie to settle. Picks from a tie are cleared if anyone's standing, or the number of awards, changes, or if Undo leaves something to read. Undo takes back only marks, so it doesn't restore picks that were cleared.
- Weights are whole numbers up to 1,000, and full marks go up to 100. A fraction is refused, and never rounded. There have to be fewer awards than applicants. The answers and the guide can't be changed once the reading has begun.

## The rules, and what's proved

These are proved of the code in site/src/rules and site/src/intake, for any marks, weights and number of applicants.

| Rule | Where |
|-|-|
| The lowest and highest totals are exact whole numbers: the weighted marks so far, with zero or with full marks for each unread answer. Adding them up can't overflow. | scores.stet |
| An applicant is out exactly when full marks on every unread answer couldn't tie for an award. That goes by the marks as they are now, so a correction restores anyone who has a chance again. The two cutoffs agree with everyone's standing. | scores.stet, standing.stet |
| However the unread answers would have been marked, whoever is out would have lost outright, and whoever is safe would have won outright. | promises.stet |
| Any two readings that give the same marks, for the same number of awards, end with the same people safe, tied and out. So the order, the size and switching make no difference to that. | promises.stet |
| In either order, the next answer is always an unread one from someone who's still in the running, and there is a next answer as long as any of those is left. There's none while the names are showing. | rounds.stet, competition.stet |
| The rounds go from the question worth the most points to the one worth the fewest, with equals in the guide's order. In whole rounds, and whenever there's no batch, the next answer is from the first round that has any left. Each round's counts of read, waiting and skipped answers are exact, for the standings that it's given. | rounds.stet, competition.stet |
| A batch is drawn only when the first round has nothing left and a later one has something. It's one question, which is the next of whoever ranks first, and its members are the best ranked with that next question, each once, up to the size. | batches.stet |
| In a batch, the next answer is a member's answer to its question. Those who are left in it are exactly the members who are in the running with that answer unread, each counted once. | batches.stet, competition.stet |
| With leaders first, every move but Undo or a switch leaves the batch just as it is while any member is left to read, so it gains nobody. Otherwise the next is drawn from the marks as they are. Whole rounds have no batch. | competition.stet |
| Only choosing changes the order or the size, so Undo doesn't. A new choice drops the batch, and the same one keeps it. Either leaves the marks, the picks and the showing of names alone. | competition.stet |
| Each mark's batch is remembered until the order or the size changes. Undo returns to it if any of its members is then left to read, and otherwise draws anew. That it shows the same answer again is only tested. | schedule.stet, competition.stet |
| Those who are still in the running when the reading ends all have the same total, and there are awards for some of them but not for all. | ties.stet |
| The winners are those who are safe, and the reader's picks from that tie. There are never more winners than awards, and exactly as many once it's decided. Nobody who's out wins, and no application wins twice. | judging.stet |
| Any mark from 0 to full marks is taken, and any other changes nothing. Giving, correcting or undoing a mark changes no other mark. | scores.stet, judging.stet |
| Each change of a mark records what it replaced, and Undo puts the marks and their history back as they were before the latest. | judging.stet |
| Picks outlast a change of a mark exactly when no standing changes and nothing is left to read. A new number of awards clears them and keeps the marks. The same number, or a refused one, changes nothing. | judging.stet |
| Each move that's made on a competition does just the above, and showing or hiding names leaves the marks and picks alone. No move changes the applications, the questions or their weights. | competition.stet |
| Each applicant has just one account of where they stand. It has their true status and range, how many of their answers are unread, how many others already beat their highest total, and how many others could reach their lowest. | accounts.stet |
| The early exits are exactly those who are safe or out with an answer unread, and each is grouped under their own reason. | accounts.stet |
| Once a sheet has been split into rows, every row under the headings is kept as it is. The sheet is refused there only if it has no such row, or one of another length. | answers.stet |
| Once a sheet and a guide have been read, they're accepted exactly when some column is ticked, each question matches just one column, which isn't ticked, and there's at least one award and fewer than there are applicants. | answers.stet |
| If a sheet is accepted, some column is ticked, and each application's name is exactly the ticked cells of its own row, joined as above. | answers.stet |
| If a sheet is accepted, each answer on an application is from that same row, and from the column that matches its question, which isn't ticked. | answers.stet |
| If a sheet is accepted, an application's details are exactly its own row's cells in the columns that have a heading, and are neither ticked nor in the guide. They're in the sheet's order, each under its own heading. | answers.stet |
| A competition begins with the guide's questions, each with its own weight and full marks, and with the number of awards, the order and the batch size that were given. Nothing is marked or picked, there's no batch, and the names are hidden. | answers.stet, competition.stet |
| Ticks stay while the headings are the same, and otherwise start afresh. | ticks.stet |
| Shuffling keeps each name with its own answers and details, and the details under the same headings. The name that's revealed is the one on that application. | competition.stet |
| While the names are showing, the details that are given to the page are those on that application. Otherwise they're all blank. | competition.stet |
| Two competitions that differ only in their details, and are shuffled by the same seed, begin alike and stay alike through the same moves. They ask for the same answers, in the same words, and have the same winners. | competition.stet |
| The answer that's given to the page is that applicant's answer to that question. While names are hidden, it has been through the blacking out with that applicant's own name, and they go by their number. | competition.stet |
| The name on an application is given to the rest of the page only while the awards are decided and the reader has asked for names. A backup file always has the names and details in it. | competition.stet |
| A new competition has nothing to be compared with. The first reveal fixes the marks, awards and winners that it's compared with, and no later move alters them. For one that was saved with its names showing and no such record, they're those that it's opened with. | competition.stet |
| Before the first reveal, the list of changes is empty. After it, the list has exactly the marks and the number of awards that differ, each with its true values then and now. It has exactly the gains and losses too while the awards are decided, and none otherwise. | revisions.stet, competition.stet |
| The changes that are chosen for an applicant's row are exactly their own, and the number of awards if that has changed and they gained or lost one. | revisions.stet |
| Any two rows with the same name are in a group together, and each group has several rows, all with one name that isn't blank. Which names count as the same is only tested. | namesakes.stet |
| A competition gives the page no group of shared names while the names are hidden. | competition.stet |
| The check that's made before an Undo says yes exactly when that Undo would clear picks. That the page then asks is only tested. | judging.stet |

It's also proved, in app.stet, that the page calls `desk.erase` and `desk.erase_unreadable` only after the reader has confirmed. That rests on Stet's experimental model of a page.

### Where the proofs stop

- **They begin after the text has been split** into cells and the guide's numbers have been read. They take `is_same_heading`'s word for whether a heading matches a question.
- **They end at the values that the views are given.** No proof says what's drawn or downloaded, or that a view passes the right values to a rule.
- They say that an answer goes through the blacking out, and not what that finds. They give the figures in an explanation, and not its sentence.
- They don't say that `desk.erase` and `desk.erase_unreadable` are the only code that can remove saved work, or that they remove the right work. But package.stet lets no file except desk.stet use the browser's storage.
- They cover calls that return. Only adding up a total is claimed never to panic.

## What's checked at run time

- A saved competition or a backup is checked as it's read, against the rules that the proofs rely on: marks on their scales, an answer for each question, a detail for each kept heading, picks only from a real tie, names showing only once it's decided, a batch size from 1 to 100, batches of real questions and applicants within that size, and a first reveal that was decided, on the same scales and with as many applicants. One that breaks any is refused. A mark that was changed by hand to another valid mark isn't noticed, and nor is an edited detail, a first reveal that was taken out by hand, or a batch whose members were swapped for others.
- Indexes and `require` lines that the compiler hasn't proved are checked on each call. If one fails, that event is undone, or that view is left blank.

## What's only tested

- Reading the pasted sheet and guide, which is tried on generated ones too, which headings count as the same, and drafting a guide.
- Which column starts ticked, and that the form passes on the ticks that it shows.
- That the orders of applicants and answers are shuffled, in a batch too, and that every answer which is asked for could alter the awards. That last is tried on small generated competitions, in whole rounds.
- That Undo and a reload bring back the same answer, and that leaders first saves reading, which is tried on two examples. schedule.tests also compares the batches with a plain model, through generated marks, corrections, switches, changes of awards and Undos.
- Blacking out an applicant's own name, and email addresses, inside their answers. It misses a nickname, a name in lower case that isn't next to another part of it, an initial or a one-character name that stands alone, and anything else that identifies someone. It hides any word with an @ in it, and any that's made of the name's parts run together. In a script with no capitals, it also hides a name that's inside a longer word.
- The wording of the explanations, and of the changes after the names were seen, and that no change is listed twice.
- Which names count as the same, that the form and the results look for them in every row, and which rows a winner's note gives.
- The downloaded results. report.tests compares them with a plain model, from a pasted sheet through generated moves and reloads. It also checks that while names are hidden, the results stay the same if applicants are renamed to share a name, or a detail is changed.
- That each applicant's details are put on their row of the download and above their answers, under the right headings, that none can run as a formula, and that none is printed.
- All that the page draws, and that each control makes the move that it names.
- Saving, reloading and backups. If two tabs save at the same moment, the later save wins, and the other tab's move is lost. If each has begun its own competition, both are kept, and the one with more marks shows until it's erased. A real one comes before the sample.

## The code

In site/src, rules/ has the rules, with no vars or views. intake/ reads what's pasted, sample/ makes up the sample, desk.stet has the saved state, and views/ has the screens.

The page uses Stet's look, data_table, tabs, dialog, menus, toasts, shortcuts, uploads and icons. It leaves out extra/undo, because the history of marks is saved with them, so that Undo outlasts a reload. It leaves out tooltips and the shortcuts' help sheet, because the few keys are shown under the marks. It leaves out combobox's MultiSelect for the name's columns, because plain checkboxes keep every heading in sight. The changes after the names were seen are a plain list and not a data_table, so that no search or page can leave one out of a printout.
