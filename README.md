# Wedding Table Planner

A seating page that keeps couples together and feuds apart, notices guests who would know nobody, and copes with late replies. It runs in the browser with no server, and keeps the wedding there.

    stet run --watch    # serves it at http://127.0.0.1:8080, and needs Node 22.15 or later
    stet test           # runs the tests, some of them in Chromium
    stet test --scripts # also measures the circles' colors and the printed pages, and needs Python 3
    stet prove          # proves the claims
    stet release        # writes the site to site/dist

It's written in Stet, whose pages are experimental. It has only been tried in Chromium.

## Using it

A first visit shows a sample wedding to play with. **Start your own** replaces it.

- **Guests.** Add them one at a time, or paste a household on each line, as in `Ada & Ben Okafor, Cleo (child), Dot (baby) #Cousins`. The menu is here too, with each guest's dish and dietary note.
- **Friends & feuds.** Gather guests into circles, and note who is best kept apart.
- **Seating.** Drag a household or one guest to a table or a chair, or click them and then the place. Shift switches between the two kinds of drag. Click a seated guest to pin them, cancel them or add a partner. Drag a table, or use the arrow keys, to move it, and click it to change it. **Seat all** places whoever is waiting. When the plan is zoomed in, it pans to show the chair or table that has the keyboard's focus.
- **Worth a look** lists feuds, lonely guests, children without their adults and divided households, with up to three repairs for each. Point at a repair to see it on the plan, and click to accept it.
- **Print** an alphabetical list, or only the place cards that changed. Say that the cards came out, and they count as printed. The question is saved with the wedding until it's answered. The caterer gets a sheet of their own, and later just the changes. The checklist takes what's worth a look away from the screen.

Undo takes back the last hundred changes, until the page is reloaded, another tab saves or another wedding is opened. If another tab changes a guest, a dish, a table or a circle while its form is open, saving changes only what was edited in the form. The ⋮ menu downloads a backup, which does include the private notes.

## When something goes while it's being worked on

Nothing that's begun for a guest, household, table, dish or circle acts on another, even one with the same name.

- **Once what it was begun for has gone,** it changes nothing, even if Undo or Redo brings that back. A form stays open, so that what was typed can still be read, but its Save and Remove are refused with "The plan has changed, so that can't be done any more." A guest who was picked up is let go, a guest's menu closes, and a feud that's refused is cleared. A circle that's renamed counts as gone.
- **What's chosen in a form counts too:** a household, a lap, a circle's new members, and a guest's circles if they were edited. A chosen dish that has gone is cleared instead, as Meals says. A new partner is for their guest as well as the household.
- **Once another tab has opened a backup or started a wedding,** every open form that would change the old one is refused, including those for something new, for your names and for a pasted list, whose text is kept. A half-entered feud is cleared.

## Meals

- **The menu** stays in the order that its dishes were added. A name is refused if it's blank or another dish's, give or take capitals, the spaces round it and how an accent was typed. Whether a dish is for children only is settled when it's added. Renaming one keeps everyone's choice. Removing one leaves its guests with no dish, and says how many, whatever they've replied.
- **A guest** has one dish or none, and a dietary note of any length. Both outlast canceling, and neither affects seating, flags, repairs or pasting. A baby has no dish, and only a child may have a children's dish. Saving an age that rules out a dish clears it, and says so. So does saving a dish that another tab has just removed.
- **A place card** shows the dish, and has changed if that would read differently, even in its capitals. Dietary notes are never on a card or on the seating list.

## The caterer's printouts

- **Caterer's sheet** opens with the totals for those who are coming: each dish, even at zero, Not chosen, adults, children and babies. Babies aren't Not chosen. Every table follows, even an empty one, with the dishes that it needs, a drawing, and a line for each chair that's taken. A baby's line follows their adult's. Everyone else who is coming is under Not yet seated. A table stays on one page if it fits.
- **Changes for the caterer** gives the old and the new line of each guest who is new, is gone or reads differently, and then each opening total that differs. The number who haven't replied isn't a total, and nor are a table's counts.
- **Totals go by a dish's name,** since that's all the caterer knows. So a renamed dish is one that has left the menu and one that has joined it, and a dish that joins or leaves is a change even at zero.
- **After either is printed,** the page asks whether it was handed over. Yes records every line and total as it stood at printing. That record and its question are separate from the cards'. They last through Undo and reloads, and go when a new wedding is started.

## Printing again before you answer

The cards' question and the caterer's are each about the latest printing, even one that you canceled, which the page can't tell. **An earlier printing can't be recorded.** If that's the one you mean, answer No, and print again.

- If a printing would record anything different from the one that's still unanswered, its question gains a warning that the printouts differ. The two questions are judged separately.
- The same cards in another order aren't different, and nor are the caterer's sheet and the changes for one plan. All the cards and just some of them are. A blank page isn't a printing, and leaves the question as it was.
- The warning stays until the question is answered either way, through further printings, Undo and reloads, and goes with it into a backup. A question from an older save starts without it.

## The checklist

- **It opens** with the couple's names, the word Checklist and its number of lines. Each flag under Worth a look follows, in the same words and order, with a number and a box to tick. Repairs aren't printed. A long line wraps, and isn't split across pages.
- **There's no line** for a flag that's waved away, until it comes back, or for a household that's all waiting, even while Worth a look has brought it up.
- **A feud leaves no trace.** It has no line, and isn't counted under Not listed if it's waved away. So the checklist can have fewer of either than the screen does.
- **Below the lines,** it counts everyone under Unseated, and then the flags that are waved away. Each sentence is left out at zero.
- **With no lines there's nothing to print,** even if guests are unseated, and the browser's own Print gives a blank page.
- **Printing it** asks no question and changes nothing that's saved, so the cards' question and the caterer's stay as they were.

## Opening a backup

A file is a backup only if it has a list of guests and a list of tables where this page writes them, at `wedding.plan.guests` and `wedding.plan.tables`. The lists may be empty, and older backups have them too. Any other file is refused, and changes nothing.

If the backup has the same couple's names as the open wedding, give or take capitals, whichever record of printed cards was changed last is kept, with its unanswered question. So is whichever record of what the caterer has was changed last, and the two are judged separately. Everything else comes from the backup. Two weddings with no names count as the same.

- A record changes when cards are marked as printed or thrown away, or the caterer's is marked as handed over, and not when something is only sent to the printer. It goes by the clock of the device that made the change.
- A record with nothing ever marked is oldest, and one from an older save is next. In a tie, the page's stays. An older save with no cards on record counts as never marked.
- **With other names, the backup's records are used.** So if you've changed your names since the backup, a card that you've thrown away can count as up to date, and the caterer's changes can start from an earlier sheet. Change them back before you open it, or print all the cards and the caterer's sheet again.

## Waving a flag away

**It's fine as it is** hides a flag for as long as it stays true. Two kinds can come back sooner:

- **A child's** comes back once any adult who had a chair at that table when it was waved away no longer has one there, whatever the reason. Arrivals, and shifting along, don't bring it back.
- **A divided household's** comes back once two of it who then shared a table are at different tables, or it's at more tables than it was then. This goes by chairs, and the two have to be of the household both then and now.

A flag that has come back stays until it's settled, it's waved away again or the change is undone. No repair is offered that would bring one back, and Seat all doesn't either. All this lasts through reloads and backups. In an older save, what's waved away counts from the plan as it's loaded.

## Pasting a list

Each line is a household. Commas, semicolons, `&` and the word `and`, in any capitals, go between names, and each `#` begins a circle, whose name runs to the next `#` or the end of the line, and may hold brackets, digits and signs. So `Iris Novak #Choir +1` is one guest, in the circle "Choir +1". A word or a circle that can't be seen, such as a zero-width space, is passed over.

- **Ages.** `(child)` and `(baby)` count in any capitals, with or without a space before them.
- **Plus-ones.** Each `+1`, `+ 1`, `plus one`, `+ guest`, `plus guest`, `& guest` or `and guest`, in any capitals, adds one adult, when it follows a name and no more of a name follows it. They're named for the last person named, so `Ann Lee +1` gives "Guest of Ann" Lee, with the line's circles and reply. They can be renamed like anyone else. Guest is still a good last name.
- **Suffixes.** Jr, Sr, II, III and IV at the end of a name, in any capitals, with or without a period, and with or without a comma before them, end that guest's last name as typed. They aren't lent to a housemate. If the guest has no last name, they end the first name.
- **Last names.** Otherwise the last word is the last name, apart from particles such as "van", which begin one. So "Mary Anne" is listed under A, and titles such as "Mr" aren't understood. A guest with one name takes the next last name on the line, or else the one before. The preview underlines each last name, so that a wrong one can be caught.
- **Unreadable lines.** Nothing else is guessed at. A line is unreadable if a name would still hold a round bracket, a digit or a plus sign, if a plus-one or a suffix has no name before it, or if an age has no name with it, as in `Ada, (child)` or `Ada +1 (child)`. The preview gives each such line's number and what to change. Nothing can be added until they're all mended or removed, and the text is kept. The form for one guest takes any name.

## The rules, and how they're checked

The proofs are about the functions in site/src/rules/, and the two in store.stet that take in a backup and note a printing of cards, for calls that don't panic. None says what a screen draws, how it's laid out on paper, or that a screen passes those functions the right guests, so that's only tested throughout. REVIEWS.md lists the bugs that are known.

**Every attending guest has exactly one chair or appears as unseated, and babies on laps take none.**
- Proved: in every plan, nobody has two chairs, no chair has two guests, every chair that's taken exists, and only adults and children who are coming have one. Each of those either has a chair or is on the unseated list once, and never both.
- Checked on loading: a saved plan or a backup that breaks this isn't loaded.
- Proved: a baby is on the lap of an adult of their household who is coming, if there's one. It's the chosen adult, or failing that one who has a chair, if any has.

**Suggested repairs never split a party, move a pinned guest or take anyone from a top table.**
- This is checked on every suggestion, and on Seat all. The search may propose anything, and what fails the check is dropped.
- Proved: the check passes a change exactly when all of these hold:
  - only who sits where, and the numbers of chairs, have changed
  - nobody loses a chair
  - pinned guests keep their chairs, and their tables aren't altered
  - everyone at a top table stays at it, on a chair or on a lap
  - housemates who shared a table, on chairs or on laps, still share one
  - a waiting party is seated whole or not at all, and a latecomer joins a housemate
- Proved: a repair is refused if the plan has changed since it was worked out.
- Proved: accepting a repair leaves the couple's names and the feuds alone. The search never even proposes a change to a guest, the menu, a pin, or a table's name, shape or place.
- Only tested: that the search finds repairs, and that they settle the concern, raise no flag for a feud or a child alone, move at most two households between tables, and are described truly. It tries the likeliest changes, so it can miss one.
- Only tested: that Seat all moves nobody who has a chair, and brings no feud between two households within earshot.

**A pin holds against drags, and a dropped party is seated whole or not at all.**
- Proved: dropping guests, unseating them and changing a table leave every pinned guest pinned, on the same chair. A pin goes only when its guest is unpinned, is removed or no longer needs a chair, or when their table is removed. Undo and opening another wedding replace the whole plan, pins and all.
- Proved: a drop either changes nothing, or brings all of the party who aren't pinned to that table. It takes nobody else's chair, unless one guest is dropped on a chair by themselves, and then just those two trade places. A drop is never refused if there's room and no pin is in the way. A party that's put back on its first member's chair stays as it was.
- Proved: moving a seated guest's household never parts it from a pinned member. It's refused unless every pinned member is at that table, and on Unseated if any is pinned. At the pinned members' table, the rest take nobody else's chair, even if they're just one guest.
- Proved: a table that shrinks sends nobody to another, and unseats nobody elsewhere.
- Only tested: that it unseats no more than it must, which chairs a party gets, that a refusal names a pinned member who's in the way, and working out who was picked up, whether as a household, and where they were dropped.

**Notes about who should be kept apart never appear in print.**
- Proved: every printout is the same whoever is feuding, whatever their notes say, and whether or not their flag is waved away. Of the wedding, it uses only the couple's names, the guests, the menu and the seating. The checklist also uses the chairs left by cancellations, and which other flags are waved away.
- Enforced by the compiler: only the proved code can make a printout, and the sheet knows nothing but the printout that it's handed. The `only` line in package.stet keeps the sheet and the rules from reading the store, another screen or the browser.
- Only tested, in Chromium: that the printout is made from the saved wedding, and that the sheet is all that's printed, even by the browser's own Print command, on any screen and with a dialog or a menu open. Each of the six printouts is compared with feuds and without.

**Everyone who is coming, and nobody else, is on the caterer's sheet exactly once, with their own dish and note, and the totals are the sums of those lines.**
- Proved: each guest who is coming, and no other, has a line, with their own name, age, dish, note, table and chair. A baby's has the chair of an adult who holds them, if that adult has one.
- Proved: every table is there once, in the order added. Each of those guests is listed once, under the table where they have a chair or a lap, or else under Not yet seated.
- Proved: there's a total for each dish on the menu, for Not chosen and for each age, and it's the number of such lines, where no baby is Not chosen. Each table's counts are the sums of its own lines, and the number who haven't replied is right.
- Only tested: the order of the totals and of the lines, and that a baby's follows their adult's.
- Only tested, in Chromium: that a drawing faces as on the plan and is numbered clockwise, and that a long note is whole and within the page. A script prints 564 guests on A4 and Letter, and checks that no table is split unless it's too tall for a page.

**The lines and totals last handed over, with the listed changes made, are today's.**
- Proved: that holds for any record and any plan, including when there's nothing to print. A guest or a total is listed once if it reads differently, and not otherwise, with what's on record and what it is today.
- Proved: either printout carries all the lines and totals of the plan that it was made from, and saying that it was handed over records just what the page noted as sent to the printer.
- Proved: noting a printing, for the caterer or of cards, sets its question's warning exactly when that question was unanswered, and was about something different or already had the warning.
- Not covered: that this is the paper which the caterer has, since only you can say so.
- Only tested: the order of the changes, that each printing is noted, showing the question and its warning, that an answer ends both, and Undo, reloads and starting afresh.

**Dietary notes never appear on the seating list or a place card.**
- Proved: two plans that differ only in their dietary notes give the same list, the same cards and the same changed cards.
- Only tested, in Chromium: that no note reaches the paper when one of those, or the checklist, is chosen.

**Every line on the checklist is a flag that's true and isn't waved away, and none is there twice. The number at the top is the number of lines, and printing it saves nothing.**
- Proved: no flag is listed twice, and none that's listed is waved away or is a feud. Two guests with one name can still have lines that read alike.
- Proved: a lonely adult, a child without their adults, a baby with no lap, a divided household and one that's partly waiting are each listed exactly when that's true and isn't waved away. A household that's all waiting never is.
- Proved: there's nothing to print exactly when there are no lines, and the checklist has nothing that could be recorded as a printed card or as handed to the caterer.
- Only tested: that the lines for a household that isn't side by side and for canceled chairs are true and are all there, the words and the order, the number at the top and the two counts below.
- Only tested, in Chromium: that printing it leaves what's saved as it was, and first takes in another tab's save. A script prints 500 lines on A4 and Letter, and checks that none is cut off or split.

**A guest's dish is on the menu, and suits their age.**
- Proved: in every plan, each guest's dish is on the menu, no baby has one, only a child has a children's dish, and no two dishes share a name. A saved plan or a backup that breaks this isn't loaded.
- Proved: a name that isn't blank is refused exactly when it's another dish's. A new dish goes last, renaming one changes only its name, and removing one takes it from just the guests who chose it.
- Proved: saving a guest keeps their note, and keeps their dish unless it has left the menu or their age rules it out, whatever they've replied.
- Only tested: refusing a blank name, what the page offers and says, the filter, and that dishes and notes change no flag, repair or seat.

**Adding a pasted list adds exactly the guests that its preview showed, and nobody while a line is unreadable.**
- Proved: once the lines have been read, adding them changes nothing if one is unreadable. Otherwise it adds just the guests on those lines, with their names, ages and replies, and leaves the other guests and every chair as they were.
- Proved: the guests on a line share a household with each other, and with nobody on another line or already there. Each is in just the circles that were read for them, give or take capitals, the spaces round a name and how an accent was typed.
- Each line is checked as it's read, and it's proved that the check lets through no name with a round bracket, a digit or a plus sign.
- Only tested: reading the names, ages, plus-ones, suffixes and circles, that `#choir` joins a circle Choir that's already there, and that the preview draws the lines that are added.

**The flags.**
- Proved: each of these is flagged exactly when it's true, unless it has been waved away and hasn't come back:
  - a feud that was entered, whose two guests are at one table or at adjoining tables, on chairs or on laps
  - an adult who knows nobody who has a chair at their table
  - a child with no adult of their household there
  - a baby who is coming, when no adult of their household is
  - a household that's at more than one table
  - a household with someone still to be seated, though one that's all waiting is shown under Unseated instead
- Proved: a child who is still without their own adults is flagged again exactly when an adult who had a chair at their table, when that was waved away, no longer has. A divided household is flagged again once two of it who then shared a table are at different ones. No other kind of flag comes back while it's true.
- Not covered: what counts as the same flag. A feud that's entered again the other way round with a note is flagged afresh, and so are canceled chairs when their number changes.
- Only tested, against a model: that a household's flag also comes back at more tables, and for no other reason, that a flag which has come back stays, and that no repair brings one back. Undo, reloads, backups and older saves are tested on the page.
- Proved: no feud is lost by entering another, changing a guest, removing someone else or accepting a repair. Entering one again with no note leaves its old note.
- Only tested: measuring which tables adjoin, the flags for a household that isn't side by side and for chairs left by cancellations, and the order of the flags.

**The paper.**
- Proved: the list has one line for each guest who is coming, and no other. It bears their name, last name first, and the table where they have a chair. A baby's has the table of the adult who holds them. Anyone with no such table is given none.
- Proved: there's one card for each seated guest, and no other, with their name, their table and their dish.
- Proved: the changed cards are exactly those that differ from what's recorded as printed, and recording them leaves none to print. The cards to throw away are exactly the recorded ones that are no longer right. A guest who is removed and entered again counts as someone new, so their card is replaced even if it reads the same.
- Only tested: that the order is alphabetical, that each choice prints its own sheet, and recording a printing from the page. A script prints the list on A4 and Letter, with names of many lengths, and checks where they wrap.

**Opening a backup with the same couple's names doesn't forget what has been printed or handed over.**
- Proved: if the couple's names are exactly the same, the record of printed cards is the page's or the backup's, with its own question, and never the older of the two. So is the caterer's record. Everything else comes from the backup.
- Proved: marking cards as printed or thrown away, or the caterer's printout as handed over, makes that record newer than it was, whatever the clock says.
- Only tested: which of two records counts as older, ties, backups with other names, that a file without both lists is refused and changes nothing, and that the page's own backups open.

**Several tabs, changing weddings and the keyboard.**
- Only tested, in Chromium: that the plan pans to show the focus.
- Only tested: that a form saves just what was edited in it. If two tabs edit the same field, the later save wins.
- Only tested, in one tab: that nothing begun in one wedding shows in the next. The search and a list that's waiting to be pasted do still show.
- Proved: the check on something that was begun fails, for good, once a change takes away a guest, household, table, dish or circle that it's for, and no other change makes it fail. It also fails in the wedding that's opened or started next.
- Only tested: that the store notes every change, that each form, menu and move makes that check, for the right things, even in a frozen tab, and that no id is given out twice in one wedding.

## What the brief left open

- A party is a household. Two guests know each other if they share a household or a circle, so a couple isn't flagged as lonely, though a repair says if it would leave them among strangers.
- A guest who hasn't replied has no chair. A baby is on the list, at their adult's table, but has no card. A feud with a baby counts at that table too, and is repaired by moving the adult.
- Two tables adjoin if their chairs are within about a chair and a half of each other.
- A guest wears the color of their first circle, and colors go to circles in alphabetical order. Up to sixteen each look different, in light and dark mode, which is tested by measuring them in Chromium. Beyond that they start over, so the seventeenth looks like the first.
- A pin holds against drags too. It goes if its guest cancels or otherwise needs no chair, or its table is removed.
- One guest who is dropped on a taken chair trades places. A party takes only empty chairs, and isn't seated unless it all fits. A pin doesn't hold its guest's housemates when they're moved one at a time, or seated from Unseated.
- A baby with no lap chosen is with the household's first adult who has a chair. So a latecomer who would take the baby from another table is left waiting by Seat all, and isn't offered that chair by a repair. A drag can still do it.
- Only the housemates of those at a top table are suggested for it. A repair may shift guests along there, or add or remove chairs, as at any table.
- The list goes by the letters of the last name and then the first, leaving aside accents, spaces and punctuation. Robert Hall Jr. comes after the other Halls, and before Halliday.
- On the list, a guest's name may wrap. A table's name that's up to half a column wide stays on one line, and a longer one wraps between words where it can. Nothing is cut off.
- The flag for a table's canceled chairs goes when a repair fills one of them, or leaves fewer chairs empty there. A guest who goes to No reply yet before canceling leaves no such flag, since they gave up their chair at the first step.
- A card names the table and not the chair, so shifting along needs no new card. Undo can't unprint one.
- The caterer's sheet can be printed even if nobody is coming. In the changes, a guest who is removed and entered again is one who is gone and one who is new. If two devices each add a guest to the same backup, those two can show as one guest's old line and new one.

## The code

- site/src/rules/ has the rules, with no vars or views. Start with plan.stet and repair.stet.
- site/src/store.stet saves the wedding, and every change goes through it. A form or a move gets an errand from `store.begin`, and saves with `store.finish`. `store.change` is only for a single click.
- site/src/seating/, guests/, ties/ and print/ are the four screens.
- package.stet lists the modules that may use the store, the screens or the browser. Add a new screen to both halves of that line, but never print/sheet, print/caterer, print/checklist, table_top, wording or rules/.

It uses Stet's look, data_table, panes, zoomable, undo, uploads, icons, dialog, toasts, tabs, menus, tooltips, shortcuts and MultiSelect. From extra/sortable it uses only `dragging`, since that package's lists put rows in order, and here guests go to places on a drawing. The caterer's printouts leave out data_table, since paper has nothing to sort or filter and the sheet may not use the browser, and diff_view, which marks changed words where the caterer needs whole lines. The checklist is a numbered list on paper, so it needs none of them.
