# Scholarship Scoring Rounds

This is a web page for one reader who has too many applications to score. It shows one anonymous answer at a time, and keeps the lowest and highest total that each applicant could still reach. It stops asking about anyone whose place inside or outside the awards is certain, which skips almost half of the reading in its sample of 200 applications.

The page has no server, and keeps everything in the browser. It's written in Stet, whose pages are experimental, and it has only been tried in Chromium.

## Score a small competition

Run `stet run --watch` in this folder, which needs Node 22.15 or later, and open http://127.0.0.1:8080.

**1. Paste this sheet under Answers.** The Name column is ticked for you, as the one that holds the applicant's name.

```
Name,Email,Need,Plans
Ada Lee,ada@example.org,I'm Ada and my rent has doubled.,I haven't decided.
Ben Osei,ben@example.org,I pay my own fees.,I will train to teach maths.
Cy Park,cy@example.org,I'd like a new laptop.,I want to be a nurse.
```

**2. Paste this guide under Scoring guide.** Each answer is marked from 0 to 5, and a mark for Need counts three times.

```
Question | Weight | Out of | What to look for
Need | 3 | 5 | A specific gap in funding
Plans | 1 | 5 | A definite course
```

**3. Set Awards to 1.** The form says “3 applicants for 1 award, scored out of 20.” Press **Hide the names and start**.

**4. Give these marks,** by clicking each one or pressing its key. The answers to Need come first, and each question's answers are shuffled. Z undoes a mark.

| Answer | Mark |
|-|-|
| I'm [hidden] and my rent has doubled. | 5 |
| I pay my own fees. | 4 |
| I'd like a new laptop. | 1 |
| I haven't decided. | 1 |
| I will train to teach maths. | 5 |

**5. Press See the winners, and then Reveal the names.** The winner is Ben Osei, with 17 of 20. You were never asked about Cy Park's plans, and the page explains why:

> Full marks on the unread answer would raise 3 points to 8, but 2 others have more than that already, and there is 1 award.

You're now under Awards, where you can also settle a tie, and print or download the results. You can correct a mark under Applicants, or under Marks, which searches the answers. The ⋯ menu changes the number of awards, downloads a backup, or erases the competition. The first screen also offers the sample, in which a stand-in can score a round or a batch for you.

## What's proved, and what's only tested

An applicant is **safe** if they're certain of an award, **out** if they're certain to miss one, and otherwise **in the running**. That's their *standing*. The awards are **decided** once the reading is over and any tie is settled.

### Proved

These hold for any marks, weights and number of applicants. The files that are named are in site/src/rules and site/src/intake.

- **Stopping early never changes the result.** However the unread answers would have been marked, whoever is out would have lost outright, and whoever is safe would have won outright. The same marks and number of awards end with the same people safe, tied and out, in any order of reading. (promises.stet)
- **Totals and standings are right.** Totals are exact, and can't overflow. An applicant is out exactly when full marks on every unread answer couldn't tie for an award, going by the marks as they are now. The two cutoffs that are shown agree with everyone's standing. (scores.stet, standing.stet)
- **The winners are those who are safe, and your picks from a real tie.** Everyone in that tie has the same total, and there are awards for only some of them. No application wins twice. There are never more winners than awards, and exactly as many once they're decided. (ties.stet, judging.stet)
- **Each applicant has one explanation, and its figures are right.** The early exits are exactly those who are safe or out with an answer unread, each under their own reason. (accounts.stet)
- **You're asked only for unread answers from those in the running,** for as long as any is left, and never while the names show. The order of the rounds, the drawing and keeping of batches, the batch that Undo returns to, and the counts of answers all follow the rules below. (rounds.stet, batches.stet, schedule.stet, competition.stet)
- **A mark or an Undo changes just its own answer,** and a mark that's off the scale changes nothing. Picks are kept or cleared as the rules below say, and the check before an Undo is right about whether it would clear them. Nothing that you do changes the applications, questions or weights, and showing the names or choosing an order changes no mark or pick. (judging.stet, competition.stet)
- **Every row becomes one applicant, with their own name, answers and details,** each from the right columns, and shuffling keeps those together. Once a sheet and a guide have been read into rows and questions, they're accepted exactly when a name is ticked, each question has just one column, which isn't ticked, and the number of awards is allowed. The competition begins as it was set up, with nothing marked and the names hidden. Ticks stay while the headings do. (answers.stet, ticks.stet, competition.stet)
- **In an accepted guide with a % in its weights' column, each question's share of the total is in proportion to its weight.** (guide.stet)
- **Names and details show only while the awards are decided and you've asked for them,** and each applicant's are their own. Until then, no shared name is pointed out, and the answer that you mark has been through the blacking out with its own writer's name. Details make no difference to what you're asked, or to who wins. Rows with the same name are grouped together, and never with another name or a blank one. (competition.stet, namesakes.stet)
- **The changes after the names were seen are exactly the differences from the first reveal,** which no later move alters. Each applicant's row has exactly their own. (revisions.stet, competition.stet)
- **The page erases a competition, or unreadable work, only after you've said yes.** That's claimed of `desk.erase` and `desk.erase_unreadable`, in site/src/app.stet, and rests on Stet's experimental model of a page. No proof says that other code can't remove saved work, but package.stet lets only desk.stet use the browser's storage.

### Checked as the page runs

A saved competition or a backup is checked as it's read, and is refused if it breaks a rule that the proofs rely on, such as with a mark off its scale, a pick from no tie, or an impossible batch. An edit that leaves it valid isn't noticed, such as another mark, another detail, other members of a batch, or a first reveal that's been taken out.

Except in adding up a total, the proofs don't rule out a step that stops with an error. Indexes and `require` lines that aren't proved are checked on each call, and if one fails, that event is undone or that view is left blank.

### Only tested

- **Blacking out is only tested,** so an answer can still give its writer away.
- **Reading the pasted text is only tested,** so check the form's summary. That covers splitting it into rows and cells, dropping blank rows, numbering the rows, matching headings, reading the guide's header and numbers, accepting a sound guide, drafting one, and choosing the column that starts ticked.
- **What's drawn, printed and downloaded is only tested.** The proofs cover the values that the screens are given. They don't cover the wording, the notices, where details are put, the guard against formulas, or that each control makes the move that it names, asks when it should and erases the right work.
- **Saving, reloading and backups are only tested,** and so is using two tabs at once.
- It's only tested that applicants and answers are shuffled, that Undo and a reload bring back the same answer, and that no change is listed twice.
- It's only tested which names count as the same, that every row is looked at for them, and which rows a winner's note gives.
- That every answer you're asked for could alter the awards is tried on small generated competitions, in whole rounds. That leaders first saves reading is tried on two examples.

The tests generate sheets, guides, names and moves, and compare the batches and the download with plain models.

## The rules

### The sheet of answers

- The sheet has a row of headings, and then a row for each applicant. It's refused if it has no applicant, or if a row has too many cells or too few.
- Cells from the clipboard are refused if one opens a quote and doesn't close it, or if a quoted cell's lines could each be a whole row. The message names the row, and the same sheet can be opened as a CSV file. A cell that's all in quotes loses them.
- In a sheet or a guide, a quote is only text between bars that are typed with spaces. Between commas or semicolons, quotes follow CSV's rules. So a quote that's left open runs on to the next, taking any rows between, and `Need, 2,5, 5` is a weight of 2.

### The guide

- Each row has a question, its weight, its full marks and any guidance. Each question has to match the heading of just one column of the sheet.
- An answer earns its mark times its weight. So of two questions with the same weight, one that's out of 10 counts for twice as much as one that's out of 5.
- Weights are whole numbers up to 1,000, and full marks go up to 100. A fraction is refused, and never rounded.
- A guide needs no header. If it has one, its second and third cells have to name the weight and the full marks, in either order, in words such as "Weight", "Multiplier", "Out of" or "Max". Any other first row with words for its numbers is refused.
- A guide is split at whichever of bars, tabs, commas or semicolons gives its top rows their two numbers, so that a refusal names the row that's at fault. Guidance that's typed on a second line is a row of its own, and is refused.
- A guide is in percent if any weight, or the weights' heading, has a %. It's then refused unless all its questions have the same full marks, though its percents needn't add up to 100. The wide ％ counts in a heading such as "Weight (％)", and is refused in a weight. "Weight (percent)" has no sign, and so means plain multipliers.

### Starting

- There has to be at least one award, and fewer awards than applicants.
- Only the start button starts the reading, and Enter in a field doesn't. The answers and the guide can't be changed after that.
- What's in the form stays until you start with it, even while you try the sample. It isn't saved, so the browser asks before the tab is reloaded or closed.

### Where names come from

You tick the columns that hold the applicant's name, and the page won't start with none ticked. **A name in a column that you didn't tick isn't hidden.**

- A column starts ticked only if it's headed just "Name" and no other heading contains "name", ignoring case in both.
- An applicant's name is the ticked cells of their row, in the sheet's order, joined by spaces, with blank ones left out. The form shows the first applicant's.
- A ticked column is never given to you to mark, so a guide that has it is refused, and a drafted guide leaves it out. Any other column can be scored. Ticking doesn't rewrite a guide that's already there, so tick before you draft.
- Your ticks stay while the headings stay exactly the same, and different headings start afresh. While the box is empty or can't be read, the ticks are kept for the next sheet that can be.

### What's blacked out

While names are hidden, applicants go by numbers, and four rules black out parts of each answer. The name in them is the writer's own.

1. Any word with an @ in it is hidden.
2. The whole name is hidden, initials included, whatever spaces or punctuation are between its letters, in the sheet or in the answer. So is the name turned round, as in "Lee, Ada J." That holds even where its letters meet by chance, as in "a long way" for A. Long. Commas and the like stay where they were.
3. Each part of the name is hidden where it's a whole word, and so is a word that's made of the parts run together. A surname such as O'Brien or DeLuca is hidden whole, whether or not the sheet or the answer has its apostrophe, or a space before its second capital.
4. In a script with no capitals, a part is hidden inside a longer word too. A part of one character is hidden only beside another part, as in 小明 for 王 小 明.

Case and accents make no difference to rules 2 and 3. An emoji, or a character of another script, ends a word as a space does. A contraction isn't taken for a name, so "I'm" shows for Grace Im, unless it comes straight after "Grace".

Everything else is left as it was written, so **some things are missed:**

- A word in lower case shows unless it's next to another part of the name, as "will" or "o'brien" does. So does an initial or a one-character name that stands alone.
- A longer word that contains the name shows, such as "Canada" or "adaleeart.com" for Ada Lee.
- Other forms of the name show, such as a nickname, "the Lees", "Ольги" for Ольга, or 민수 for 김민수.
- Anything else that identifies someone shows, such as a school or a phone number, even if it's among their details.

### The order of the reading

Each round is one question, in its own shuffled order. The rounds go from the question worth the most points to the one worth the fewest, with equals in the guide's order. A blank answer is shown like any other. Read ignores a mark that comes within 0.4 seconds of the last, in case a key has bounced.

With **Whole rounds**, which starts chosen, the next answer is from the first round that has any left. The sample always starts that way. **Leaders first** reads the first round whole, and then batches, each of one question. It usually saves reading, but you'll know that its early batches come from strong applicants.

- The batch size has to be a whole number from 1 to 100, and starts at 20.
- Those who are in the running and have an unread answer are ranked by the greatest highest total, then the greatest lowest total, and then the smallest applicant number. Each one's next question is their first unread, in the order of the rounds.
- A batch's question is the next question of whoever ranks first. Its members are the best ranked with that same next question, up to the batch size. They come in shuffled order, and Read says how many are left.
- The members are fixed when the batch begins, and one is skipped while safe or out. When none is left to read, the next batch is drawn from the marks as they are then. Anyone who's restored outside the current batch waits for a later one.
- You can change the order or the size at any time. That drops the current batch, and changes nothing else. Undo doesn't take it back, and choosing what's already chosen does nothing.
- On Read, a size that you've typed takes effect when you press Enter or its button, or switch the order. Just leaving the field doesn't set it, so the answer can't change under a click on a mark.

### Corrections, picks and Undo

- You can correct any mark, or read and mark a skipped answer, even after the reveal. Anyone who has a chance again is restored. The names hide again whenever a change leaves something to read or a tie to settle.
- A tie at the cutoff is yours to settle. Your picks are cleared if anyone's standing changes, or if something is left to read. A new number of awards clears them too, and keeps the marks.
- Undo takes back the latest mark or correction, and returns to the batch and the answer that you had before it. It draws a new batch if the order or the size has changed since, or if the old one has nobody left to read. It never restores picks.
- An Undo that would clear picks asks first, and any other is immediate. If another tab changes the marks, picks or awards while you're being asked, a yes undoes nothing, and the page says so.
- A notice says what a correction or a new number of awards has changed. It uses names only while they're showing. It then has an OK button, and goes at once if they're hidden or the competition is erased, in this tab or another.

### The results

- An applicant's lowest total counts each unread answer as zero, and their highest counts it as full marks. Reading stops for certain winners too, so their totals may be ranges, and the winners aren't ranked.
- An explanation uses the marks as they are now, and not as they were when the applicant left.
- The numbers in an explanation have commas, as in 4,000. Totals outside explanations, and a sheet's row numbers, have none.

### Applicants' details

An applicant's details, such as their email and school, are their cells in every column that has a heading, and is neither ticked nor in the guide. The form lists those headings as kept but not scored. Columns with no heading are dropped, and the sample has no details. **To leave a column out, delete it before pasting.**

- Details show only while the names do. Otherwise an opened applicant has none, and their cells in the download are blank, as Name and Sheet row are.
- The download has a column for each, just after "Sheet row", in the sheet's order and under the sheet's heading, even if two headings are the same. Every applicant's are there, whether or not they won.
- A name or a detail that could run as a formula is downloaded with a ' before it. Others are written as they are, so a spreadsheet may drop a phone number's leading 0 or +. Import that column as text.
- An opened applicant has their details above their answers, without the blank ones. Details are never on a winner's card or a printout.

### Applying twice

Two people can share a name, so rows with the same name are pointed out and never refused. Each is an applicant, and each can win.

- Names are the same if they differ only in case, or in how much space is between their words. So "Strauß" matches "Strauss", and "Yılmaz" matches "Yilmaz", as their capitals do. Blank names never match. **Other spellings aren't caught,** such as "Lee, Ada", "AdaLee" or "Adá Lee" for "Ada Lee".
- The form lists each such group by its sheet rows, as soon as the name's columns are ticked.
- While names are showing, a winner whose name is also on other rows has a note of those rows, on screen, in print, and at the end of their "Why" in the download.

### Changes after the names were seen

The page remembers the marks, the number of awards and the winners as they were at the first reveal. Hiding the names, revealing them again and Undo all keep that record. **Going back to a backup from before the reveal, or starting again, leaves no trace.**

- Under "Changed after the names were seen", Awards lists whatever differs now, on screen and in print. It gives each mark and the number of awards, then and now, and a mark may be "unread". While the awards are decided, it also says who gained or lost one.
- Something that's been put back as it was isn't listed, and nor is a change of order. With no differences, there's no such section.
- The download has the same in its last column, on each applicant's row. A changed number of awards goes beside each gain or loss, so it isn't there while the awards are undecided.
- While names are hidden, all of this goes by applicants' numbers.

### Saving, backups and erasing

- A reload and a backup keep the whole competition, including the details, the first reveal, the order, the batch, the answer on screen and what Undo returns to. **A backup file has the names and details in it, even while they're hidden.**
- Older competitions and backups still open, at the same answer. One from before there was a choice of order is in whole rounds, and one from before details were kept has none. One with no record of its first reveal counts from how it's opened if its names are showing, and otherwise from its next reveal. One whose guide in percent would now be refused keeps its totals.
- If two tabs save at the same moment, the later save wins, and the other tab's move is lost. If each has begun its own competition, both are kept, and the one with more marks shows until it's erased. A real one comes before the sample.
- Erasing a competition asks first, and leaves unreadable work alone.
- Saved work that can't be read may hold applicants' names. Its warning, on the first screen, has a button that erases all of it and nothing else, after asking. Any that turns up while you're being asked stays, with its warning.

### Limits

- Nobody can be withdrawn, so a winner who declines is still listed.
- A row with only a filled-down cell, such as an unticked checkbox's FALSE, counts as an applicant.
- A detail can have the heading of one of the results' own columns, such as "Award". The download then has two columns with that heading, and the detail's comes first.
- The printout has the essays of those in a tie, whether or not they were picked.
- The page doesn't ask before opening a file replaces what's in its box, or before a new number of awards clears your picks.
- Space or an arrow key works the last control that was clicked, so it may undo a mark or switch the order when you meant to scroll.

## Working on the code

`stet test` runs the tests, `stet prove` checks the proofs, and `stet release` writes the site to site/dist.

In site/src, rules/ has the rules, with no vars or views. intake/ reads what's pasted, sample/ makes up the sample, and views/ has the screens. desk.stet has the saved competition, and backup.stet, erasing.stet and notices.stet do what their names say. The page tests share their steps in views/steps.tests, and views/readme.tests follows the example above. Spec functions and the tests' plain models repeat the code on purpose, so don't merge them with it.

The page uses Stet's look, data_table, tabs, dialog, menus, toasts, shortcuts, uploads and icons. It leaves out extra/undo, because the history of marks is saved with them, so that Undo outlasts a reload. It leaves out tooltips and the shortcuts' help sheet, because the few keys are shown under the marks. It leaves out combobox's MultiSelect for the name's columns, because plain checkboxes keep every heading in sight. The changes after the names were seen are a plain list and not a data_table, so that no search or page can leave one out of a printout.
