# Reviews

Bugs 1 to 3 have since been fixed, and so have signing an incomplete library, a file that's left half opened,
and the Stale filter. The rest stands.

## 2027-01-08, of 38cf11b

I drove the released site in Chromium, with real clicks, keys, tabs and storage limits, and found two
bugs. Both need a large library. Taking a release back had none of its own.

These were right:
- Taking back twice, with a double click, with Back pressed during the question, and with a sheet open
  in a release whose name is then used again.
- A tab that was frozen, or came back by Back, while another recorded results. A killed browser.
- Keys pressed in fields and dialogs, history jumps between the editors of saved cases or groups, and
  deleting a group.
- Markup, NUL, emoji and odd placeholders such as `{__proto__}`, through a run, a report and a download.
- A file opened twice, cut short, or saved with a byte order mark and CRLF.
- 900 variations with 18,000 results, where no step took over two seconds.

### Bug 1: a tab with an edit that didn't fit goes on recording and signing against an old library

**Input.** Open a library that's just under the 5 MB limit, in tabs A and B. I used the sample's download
with a ninth case, whose one step is "word " 1,046,000 times, which leaves about 8,000 characters free.
Each of these starts afresh from there.

1. In A, write a case with a step of 20,000 characters. It becomes TC-10, and is reported as unsaved. In B,
   write a short case for R-6, which also becomes TC-10, and pass it. R-6 is Proven. In A, pass A's TC-10.
   - **Right:** B's TC-10.1 stays Passed. SPEC.md says that a pass goes stale only when its own wording
     changes, and README.md that a result never comes to belong to another variation.
   - **Seen:** B's case has A's result in its history, and says "Reworded since its last run". It and R-6
     read Stale, also after a reload, and B gives no warning.
2. Start "2.0" with nothing ticked. In A, add a requirement with 20,000 characters of detail, which is
   reported as unsaved. In B, save step 1 of "Sign in" as "Choose Log in". B has 6 passed and 6 stale, and
   R-1 isn't proven. Seconds later, sign off in A.
   - **Right:** the report has B's saved edit, or signing is refused. A report shows what stood.
   - **Seen:** a report that every tab keeps for good says that R-1 is Proven, with 9 passed and 3 stale.
3. In A, add that same requirement, gather, and write a note on the sheet. In B, choose Load the sample,
   and agree. In A, pass the sheet.
   - **Right:** the run ends without a result, and Run says so and shows the note, as README.md has it.
   - **Seen:** there's no such notice. A lists the pass as "Counts", but the saved library doesn't have it,
     and its TC-4.2 is still Failed.

All along, A says only that its own latest changes weren't saved. In 2, deleting the long requirement
doesn't help: A saves no later edit, however small, and never shows B's, until it's reloaded.

### Bug 2: a double click on Save saves twice, and Undo then does nothing

**Input.** Open a library of 1,000 cases with three rows and eight steps each (0.8 MB), and 6,000 results.
Double-click Save, with 100 ms between the clicks.

1. Do that on a new case.
   - **Right:** one case is added.
   - **Seen:** two are, five times out of five. The copy has never been run, so its requirement can't be
     proven until someone runs it too or deletes it.
2. Do it after rewording a step of a case that has passed, and then press Undo.
   - **Right:** the old wording is back and the variation is Passed, as happens after a single click.
   - **Seen:** the new wording stays and the variation is Stale, with no message, five times out of five.

With the processor slowed four times, 300 cases were enough for 1, and a new shared group was doubled too.
The sample only doubled a case or a group when the clicks came at once.

### For the owner to decide

I saw each of these. README.md gives or allows them, but they could hurt.

- **One result keeps a mistaken release for good.** After one pass on 2.1, or one report, 2.0 can never be
  signed off, which is the trouble that the ticket set out to end.
- **A round outlasts its release.** Start a release, gather 14, and take it back. Run says "0 of 14 done",
  and lists 9 Passed variations under "To run". The ticket says that the round follows at once.
- **A late failure can leave a requirement Proven.** Open TC-2.1 in 2.0. In another tab, start 2.1 with
  nothing ticked, and pass TC-2.1. Fail the first sheet. R-1 stays Proven, though its newest run failed
  today's steps. The sheet says which release it belongs to, but not that its result won't count.
- **A damaged record brings old passes back.** If a failure can't be read, the pass before it counts. If a
  release with no result can't be read, it goes, and its 9 to retest read Passed. The page warns, but still
  lets you sign off, and the report has no word of it.
- **A release can be signed off while the library can't be read.** It needs no comment, and the report says
  "0 of 0 requirements proven". That release can then never be taken back.
- **A step with a blank in it can prove a requirement.** "Return {item} for {user.email}" passes with no
  values. `{item}` is pointed out, but `{user.email}` gets no column and no warning, because of its dot.
- **A set-aside note goes without a word if its row is deleted.** Write a note on TC-3.1, skip it, and remove
  that row in another tab. Run no longer shows the note, and the browser doesn't ask before a reload.
- **Taking back ends the offer of Undo only in its own tab.** Another tab's Undo still works.

## 2027-01-08, of abdb48e

A second review of the same code, in Chromium, which looked where the first didn't. It found one bug that
gives wrong answers, and two small ones. They're numbered on from bugs 1 and 2, which I didn't try again.

These were right:
- Every status and requirement's state in 25 random libraries, with ties, overtaken runs and releases out
  of order, against a separate model. I compared the first screen and a signed report.
- Saved data, a half-finished sheet and a download from each of three earlier builds.
- Broken surrogates, invisible characters, `$&` and `{1}`, typed into steps and values, through a run, a
  reload, Undo and a download. Typing with an input method, and dragging a step.
- A double click on Pass or Record the failure with 3,000 variations, and on Sign off with 900.
- A result that didn't fit on the disk. It was reported as unsaved, and saved once there was room.
- Files with a repeated case or row, which are refused, and with dates in the years 1 and 9999.
- Going offline, filtering by releases with similar names, and 199 requirements and 59 groups on a phone.

### Bug 3: repairing a library gives results and ticks from meanwhile to the wrong cases and requirements

**Input.** Each of these starts from the sample. To *damage* it, take the last `}` off the library in
localStorage, and reload. To *repair* it, do as README.md says: download the text, put the `}` back, put
that in place of the `"library"` in a fresh download from Your data, and open that.

1. Damage it. Add the requirements "Gift cards" and "Wish lists". Start "2.0" with only "Wish lists"
   unticked. Repair it.
   - **Right:** R-2, "Any book can be found", is ticked and not proven yet. Nobody unticked it, and none
     of its passes is from 2.0.
   - **Seen:** it's unticked, its three old passes carry over, and it reads Proven, with no warning.
2. Write "Return a book" for R-6, which becomes TC-9, and don't run it. Damage the library. Write "Gift
   card", with the step "Pay with a gift card", and fail it with the note "Card refused". Repair the
   library, start a release, and sign it off.
   - **Right:** "Return a book" is Not run, and the failure is Retired. README.md says that a result never
     comes to belong to another variation. It excepts the empty stand-in, but not the repaired library.
   - **Seen:** "Return a book" and R-6 read Stale. The report says, for good, that "Return a book" failed
     at step 1, "Pay with a gift card", with the note "Card refused". A pass goes astray in the same way.

### Bug 4: in a long table, Add a variation seems to do nothing, and typing then adds more rows

**Input.** Edit a case with 100 rows, and click Add a variation. Type the name "a b c", and save.

- **Right:** one row is added, and it has the focus and gets that name, as happens with 82 rows or fewer.
- **Seen:** the table stays at its top, and the focus stays on the button, so each space presses it again.
  The case is saved with three new rows, all nameless copies of row 100. The focus is lost with 85 rows too.

### Bug 5: a jump through the history shows another new case's draft

**Input.** In the sample, click Write a case for R-6. Go to Cases, open TC-4, and choose Duplicate. Go back
three pages in one jump, as from the Back button's menu.

- **Right:** an empty case that covers R-6, as the address, /cases/new?covers=6, gives at any other time.
- **Seen:** the editor still has "Copy of Change a quantity", covering R-3.

### For the owner to decide

I saw each of these. README.md allows them or is silent, but they could hurt.

- **An edit can turn a failing requirement Proven without a word.** Take R-3 off TC-4, or remove its failed
  row. The editor says "No pass will go stale", and R-3 is then Proven. It only warns of a proof that's lost.
- **Opening a file can be left half done.** With 18,000 results, the cases are saved about three seconds
  before the results. Kill the browser then, and it comes back with the new cases, all Not run, no results
  old or new, and no warning. A full disk ends the same way, with a warning only until the next reload.
- **An edit can cost the last good copy of a damaged library.** Tab A still shows it whole, and B shows the
  empty stand-in. Add a requirement in B, and A's copy is gone too, leaving only the damaged text.
- **Filtering Cases by Stale misses some.** Change TC-4.1's total. Four variations are stale, but the filter
  leaves TC-4 out, since its other row has failed.
- **Escape drops what's typed, without asking,** in a new requirement or a sign-off's comment.
- **A value can't be empty or end in a space,** though those are common things to test. A search for " " is
  saved as no value, and its step reads "Type {query} in the search box".
- **Typing in a group lags near the 5 MB limit.** With 3,500 cases that use it and 1,000 requirements
  (3.4 MB), 30 characters typed in 6 seconds took 33 to appear. With 1,000 cases it nearly kept up.
- **Two first visits at once can leave the sample with no results.** With two tabs opened within 50 ms, it
  had 14 Not run in 5 tries of 12, also after a reload.
