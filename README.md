# Ticket to Function Finder

This command is for support staff who get a complaint in everyday words, and have to guess which part of an
internal Python tool is behind it. You give it the tool's source and the help desk ticket. It lists the functions
that are most likely to be responsible, with the reasons for each. It only reads the source, and never runs it.

## How to run it
Build it by running `stet build` in this folder, which needs Python 3.11 or later and a C compiler. That writes the
program to tmp/main, along with a folder tmp/main.foreign that has to stay beside it.

Then give it the source and the ticket. This example searches the small shop tool in sample/, and asks for the best
two functions:

    $ tmp/main sample 'Ordering stops with "Credit limit exceeded for Acme Ltd"' -n 2
    1. check_credit (billing.py:14)  score 359
       +100  quoted message "Credit limit exceeded for {…}" (line 16, from OVER_LIMIT)
        +37  word "credit" in its name as check_credit (in 3 functions)
        +31  word "limit" in a message (line 16, in 2 functions)
        +31  word "exceeded" in a message (line 16, in 2 functions)
        +23  called by place_order (billing.py:7)
       +137  for a quote, to put it above every function without one

    2. place_order (billing.py:7)  score 137
        +63  word "ordering" in its name as place_order (in 1 function)
        +15  word "credit" in its code as check_credit (line 10, in 3 functions)
        +59  calls check_credit (billing.py:14)

    Searched 7 functions in 3 files.

Each function comes with its file, its line and its score. The lines under it are the reasons, and their points add
up to the score. Here `check_credit` is first because the ticket quotes its message.

If you leave the ticket out, it's read from standard input, which suits a whole mail or a log:

    $ echo 'The invoices never arrive in the mail' | tmp/main sample -n 1
    1. mailInvPDF (billing.py:30)  score 100
        +63  word "mail" in its name as mailInvPDF (in 1 function)
        +37  word "invoices" in its name as mailInvPDF (in 2 functions), short for "invoice" by billing.py:25

    Searched 7 functions in 3 files.

If nothing matches, the answer says so, and makes no guess:

    $ tmp/main sample 'The coffee is cold'
    No function matches this ticket.
    Searched 7 functions in 3 files.

The source may be a folder or one file. Five functions are listed, unless `-n` asks for another number. Test files
are only searched if you add `--tests`, and otherwise the answer says how many were left out.

The exit code is 0 if there's an answer, even an empty one. It's 1 if part of the source couldn't be searched, and
that part is named on standard error. It's 2 if there's no answer at all.

## How it scores
A function earns points in four ways.
- **It shares words with the ticket.** A word is worth more the fewer functions have it, and most in a function's
  name. Names are split into their words, and abbreviations are guessed from the comments near them. Endings are
  ignored, so "logging in" finds `login` as "log in" does.
- **The ticket quotes one of its messages.** That earns 25 points a word. It also earns a *lead*, which is the best
  score of any function with neither a quote nor a crash, and so puts it above them all. A function's messages
  include the constants that it reads, from a class or an object of one too, and those of the exceptions that it
  raises.
- **A traceback in the ticket names it.** Each `File "…", line N, in NAME` line of a traceback is a *frame*. The
  function that crashed earns 200 points, and in place of a quote's lead, the best score of any that didn't. Each
  function further out earns half as much as the one before.
- **It calls a function that matches, or is called by one.** Such a *link* is worth 30% of what the other function
  matches by itself, divided by how many callers the called function has. A function keeps its three strongest links.

A terminal's color codes in the ticket are ignored, and so are the words of a mail's signature.

## What's proved, and what's only tested
What's proved holds for every answer that the program gives, whatever the ticket and the source, and `stet prove`
checks it. What's only tested has been tried on written and generated cases, which `stet test --scripts` runs.

The proofs start from what Python found in each file, and it's proved that none of those functions or their messages
is lost. Finding them is only tested. So are following constants, exceptions, objects and calls, decoding the ticket,
taking out its colors, splitting text into words, and all printing. A proof about quotes or crashes therefore covers
those that were found, and doesn't say that the right ones were. "Limits" below has cases where they aren't.

**Crashes come first.** These things are proved:
- Each function that's listed as a crash comes before each one that isn't, and has a higher score.
- The last function that each traceback was found to name is listed as a crash, unless other crashes fill the list.
  No other function is listed as one.
- A crash earns 200 points. A function has at most one reason from tracebacks, and none unless a frame names it.
- If no frame and no error line is found, reading tracebacks leaves the ticket's text unchanged.

Finding the tracebacks and error lines is only tested. So are working out which function a frame names, the count of
frames, the points further out, and the size of the leads.

**Quotes come next.** These things are proved:
- Each function that's listed with a quote comes before each one with neither a quote nor a crash, and has a higher
  score.
- If a quote that was found is exactly one of a function's messages, that function is listed with a quote, unless
  others with quotes or crashes fill the list. The quote may be in marks or follow an error's colon. The message may
  be as it's written, or as it looks on a web page.

An exact quote is the whole message, word for word. If values are filled in, each is made of whole words, and the
message's own words are at least three and at least half of the quote.

The other kinds of quote, in the table under "What counts as a quote", are only tested. So are pairing up the
quotation marks, splitting a message with values into words and placeholders, working out how a page looks, quotes
with JSON's escapes undone, quotes inside quotes, an error's values, and that a phrase which doesn't fit isn't taken
for a quote.

**A signature adds only quotes and frames.** These things are proved:
- The signature starts at the first sign-off, such as `Regards,`, that has a line above it which isn't blank. That
  sign-off's line number is passed on to be printed.
- Points for shared words come only from above the signature, or from the whole ticket if it has none. Quotes and
  frames come from the whole ticket.

It's only tested which lines are sign-offs, and that no line below one is the error line of a frame above it. It isn't
proved, or always true, that a signature's words never lift a function. Words there that are taken for a quote, even
one word in quotation marks, can put a function first.

**Scores add up.** These things are proved:
- Each score is the sum of its reasons, and a listed function has all the reasons that were found for it. The ranking
  puts functions in order of score, and lists none twice.
- A function that matches is left out only if the list is full. Each one that's listed then scores at least what that
  function earned for its frames, words, quotes and links.

It's only tested how many points a word or a quote is worth, and that the printed numbers add up too.

**A ticket that matches nothing gets no guesses.** It's proved that the list is empty exactly when no word, quote or
frame earned any function a reason. Finding the shared words, with their endings, compounds and abbreviations, is only
tested.

**Helpers are discounted.** These things are proved:
- Each link is one of the calls that were found. It's worth 30% of the other function's points for frames, words and
  quotes, divided by the number of callers and rounded down.
- A listed function has up to three links. A call gives it no link only if that would be worth under a point, or it
  has three as strong.

Working out who calls whom, and so the number of callers, is only tested.

**What's skipped is named.** These things are proved:
- Each .py or .pyw file that the walk of the folder lists is either searched or counted as skipped, apart from hidden
  files and tests that weren't asked for.
- All that's skipped is passed on to be printed, and the exit code is then not 0.

It's only tested which folders the walk enters, that a linked or unreadable folder is counted as skipped, and how many
test files were left out. "Limits" says what's left out with no warning.

**The source is only read.** The compiler checks that the Stet code changes no file and starts no program. While the
program runs, it's only allowed to read the source that you name, and Python is kept in a sandbox. It's only tested
that Python parses the source without running it.

## Limits
**A large source or a long log takes time.** The source is indexed afresh on each run, so an answer is never stale.
That takes a second or two for 30,000 lines, and about 25 seconds for Python's own library of 21,000 functions. A
pasted log can add minutes, if its lines have different quotes or errors. Against that library, 5,000 lines of JSON
took four to seven minutes, and against 2,400 functions, half a minute.

**Some files are left out with no warning.** Those are hidden files and folders, virtual environments, site-packages,
node_modules, and any file in a folder that doesn't end in .py or .pyw in lower case. Any subfolder with a pyvenv.cfg
is taken for a virtual environment, even if your own code is in it.

**Some words are missed or misread.**
- Abbreviations are guesses, and one chance likeness can teach the whole source a wrong one. The comment "The server
  may be unreliable" beside `url` makes "unreliable" find `shorten_url`. Others aren't learned, such as `usr` from
  "user" and `db` from "database".
- Splitting a run-together name is a guess too. "invoice" doesn't find `getinvoice`, and it doesn't find `sendinvoice`
  if a comment or a message mentions that name.
- A module's or a class's docstring isn't searched, and nor is a comment with a blank line between it and the `def`.

**Some messages are missed, or given to the wrong function.** A function whose message is missed isn't put first when
you quote it.
- A message that a script prints at its top level belongs to no function.
- A message is missed if another file or a loop adds it to a table, as in `ERRORS["gate"] = "The gate is locked"`. So
  is one that's added by `setdefault`, `insert`, `add` or `Texts.LATE = …`.
- An Enum's message is found by `Err.LATE.value`, but not by `Err(code).value` or `Err[code].value`.
- A constant isn't followed through `B = _(A)`, `B = A.copy()`, `B = MappingProxyType(A)` or `[A, B] = …`. Nor is it
  followed through an object that's passed in, returned by a call or made in another method.
- A message may be missed if it looks different on the screen. That happens after a color that's filled in, as in
  `f"\033[{RED}mScale offline"`, and after `\033[K`. It also happens with Rich's `[red]Declined[/red]`, Qt's
  `E&xit program` and the placeholder `% d`, and with a quote that's cut off in the middle of a word.
- If a class has two bases that share a parent, `self.text` is looked for in the first base and that parent before
  the second base. So it may get the parent's text, though the second base overrides it.
- A helper that returns `TEXTS[key]` has all the texts in its table, so it comes first when one is quoted. The
  function that calls it as `tr("late")` scores no more than its other callers.
- An import may be taken for a nearer module of the same name. In a package app/, `from messages import LATE` gets
  the text in app/messages.py, though Python would take the messages.py at the top.

**Some tickets are misread.**
- A stray apostrophe can hide a later quote, as it does in `Since '24 it says "Users' list empty"`. It can also make
  a quote of the words up to the next apostrophe.
- Whatever is taken for a quote counts in a signature too. `Robert "Max" Smith` quotes a message "Max". A short
  message such as `Help Desk` counts there if the whole mail is in quotation marks or a code fence.
- A traceback isn't followed if it's in a Python string's single marks, in JSON inside JSON, or in CSV with its
  quotation marks doubled.
- An error line isn't recognized behind a prefix, such as a log's time. So `web | ValueError: Disk full` doesn't
  quote `Disk full`.
- A raw mail isn't decoded, so `&quot;` quotes nothing, and an attachment's letters count as words.
- A file's name that's given in place of the ticket is searched as the complaint. Write `< ticket.txt` instead.

**Some links are false or missing.** That can also give a helper too few callers, and so too little discount.
- A method that comes from a library's class, as `self.destroy()` does in a `tk.Tk`, may be linked to an unrelated
  `destroy` of yours. One that comes from two bases may be linked to the wrong one.
- Of two functions with the same name under `if` and `else`, only the second has callers. A function that replaces an
  import may lose its callers to the imported one.
- If classes in two files have a method of the same name, a call such as `thing.save()` from a third file is linked to
  neither.

Where a signature starts and which function a frame names are guesses too, as the next two sections explain.

## Signatures
You can paste a whole mail, and the words of its signature are left out:

    $ tmp/main sample -n 1 <<'END'
    The invoices never arrive in the mail.

    Kind regards,
    Dana, Credit and Stock Orders
    END
    1. mailInvPDF (billing.py:30)  score 100
        +63  word "mail" in its name as mailInvPDF (in 1 function)
        +37  word "invoices" in its name as mailInvPDF (in 2 functions), short for "invoice" by billing.py:25

    Searched 7 functions in 3 files.
    Left out the signature, from line 3.

A mail's signature gives no words. It starts at the first sign-off with a line above it that isn't blank, and
runs to the end of the ticket, with any disclaimer and older replies. A sign-off is a line that holds only `--`,
or only `Thanks`, `Thank you`, `Regards`, `Kind regards` or `Best regards`, in any case. Those five may end in
one comma, full stop or exclamation mark.

**Where the signature starts is a guess,** so the answer's last line says where it was taken to be.
- A signature after anything else, such as `Cheers,`, `Thanks, Dana`, `> Regards,` or just a name, isn't found,
  and its words count.
- A sign-off that comes early, such as `Thanks!` straight after `Hi Sam,` or a `--` in a pasted log, takes the
  words of all that follows. So does a real one above a P.S. or a forwarded complaint. Delete that line to get
  them back.

A quoted message or a traceback below the sign-off still counts, since those always come first. That includes
a disclaimer or a slogan that quotes one of the tool's own messages, with or without quotation marks.

## Tracebacks
If the ticket has a Python traceback, the function that crashed comes first:

    $ tmp/main sample -n 1 <<'END'
    Traceback (most recent call last):
      File "C:\shop\main.py", line 40, in <module>
      File "C:\shop\billing.py", line 10, in place_order
      File "C:\shop\billing.py", line 15, in check_credit
    AttributeError: 'NoneType' object has no attribute 'amt'
    END
    1. check_credit (billing.py:14)  score 444
       +200  crashed here (traceback, line 15)
        +19  word "error" in its code as ValueError (line 16, in 2 functions)
        +19  word "amt" in its code (line 15, in 2 functions)
        +30  called by place_order (billing.py:7)
       +176  for a crash, to put it above every function without one

    Matched 2 of 3 traceback frames.
    Searched 7 functions in 3 files.

A traceback may have lost its heading, have a mail's `>` marks, or be in a JSON string. Its paths and code
give no words and no quotes. The last of your functions that it names is the one that crashed.

**Which function a frame names is a guess,** since the path is from another machine and perhaps an older
version. A file is chosen by its name and its last folders, and a function by its name, with the line
choosing among namesakes. So:
- A library's frame is taken for yours if the file, its last folder and the function have the same names.
  For a file at the top of the source no folder is compared, so any `utils.py` fits yours.
- A frame names nothing if its file, last folder or function has been renamed, or two files fit equally well.
- If lines have moved, a frame may name the wrong one of two methods with the same name, and a `<lambda>`
  or `<listcomp>` the wrong function.

A frame has to end its line, so a traceback that's been run together on one line isn't followed.

What follows the colon of an error line is a quote, so `ValueError: Declined` quotes `Declined`. That holds
for a traceback's error line, and for any line or quote that starts with a name such as `ValueError`. A lone
word in single marks there, as in `KeyError: 'name'`, is a value and no quote. An error with no text, such as
`AssertionError`, ends its traceback too, and gives only words. A line below the sign-off is never the error
line of a frame above it.

## What counts as a quote
Case, accents and whatever is between the words are ignored, though "e-mail" is two words and "email" is
one. A placeholder stands for any words. But a message such as `Invoice {id}` would then fit any sentence
that begins that way. So a quote needs enough of the message's *own words*: those that are written in the
source, and appear whole in the quote. A *telling* word is one that isn't filler, a single letter or a
short number.

| In the ticket | Own words that it needs | Counts | Doesn't |
|-|-|-|-|
| A whole message with no values | Any | "No" | |
| A whole message with values | Three, or two with a telling one | "The post code is missing" for `{x} is missing` | "No such post code exists" for `No such {x}` |
| The same, if the quote has a colon that isn't between two digits, or at most two words besides numbers | One telling one will do | "Missing postcode" for `Missing {x}` | "Missing at 10:30 today" |
| The same, if no message fits the quote in another way, and the values together are at most two words, neither of them filler | One telling one, or any two | "Missing post code", or "No such postcode" for `No such {x}` | "Invoice total is wrong" for `Invoice {id}` |
| A whole message with more around it | Three, or two with a telling one | "Error: no paper" for `No paper` | "Error: declined" for `Declined` |
| Part of a message, with no values | Three, or two with a telling one | "no paper" for `There is no paper` | "is no" |
| Part of a message, with values | Three, and over half of the quote | "Order 17 failed to" for `Order {x} failed to ship` | "Order 17 failed" |
| A whole message without quotation marks | Four, with two telling ones, and at least half of the words from the first to the last | The order is late | It is too late |

The row about two words of values is a guess. Those words run from space to space, so "/srv/report.csv" is
one. It misses "Deleting my report.csv" for `Deleting {x}`, and takes "Invoice looks wrong" for `Invoice {id}`.

A message also matches with its HTML tags left out, and with entities such as `&amp;` read as their
characters. Its reason shows it as it's written, and tags that weren't quoted earn nothing. A quote also
matches with JSON's escapes undone, such as `\n`, `\"` and `\u00e9`, and `C:\new` still matches as written.

A message then gives way if another has the same words of the quote as its own, and more. It never does if
it's the whole quote, and has two own words or more that make up at least half of it. One without quotation
marks counts whatever else is quoted. What isn't a quote still counts as words, unless it's in the signature.

## Where the code is
NOTES.md has the finer rules. Python's `ast` and `tokenize` read each file (src/outline.py and src/reading/), in a
sandbox with no access to your files. The rest is in Stet. src/tickets.stet reads the ticket, and src/search.stet puts
the evidence together, so start with those two.

A module's tests are beside it. src/main.tests and src/answers/ run the whole command on a simulated disk, and the
scripts in test/ run the built program on real files.
