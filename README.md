# Ticket to Function Finder

Give it a Python tool's source and a help desk ticket. It lists the functions most likely to lie
behind the complaint, with the words and links behind each.

Build it with `stet build`, which needs Python 3.11 or later and a C compiler. That writes
tmp/main, and the folder tmp/main.foreign that has to stay beside it.

    $ tmp/main sample 'Ordering stops with "Credit limit exceeded for Acme Ltd"' -n 2
    1. check_credit (billing.py:14)  score 359
       +100  quoted message "Credit limit exceeded for {…}" (line 16, from OVER_LIMIT)
        +37  word "credit" in its name as check_credit (in 3 functions)
        +31  word "limit" in a message (line 16, in 2 functions)
        +31  word "exceeded" in a message (line 16, in 2 functions)
        +23  called by place_order (billing.py:7)
       +137  for a quote, to put it above every function without one

    2. place_order (billing.py:7)  score 137
        +63  word "ordering" in its name as place_order (in 1 function)
        +15  word "credit" in its code as check_credit (line 10, in 3 functions)
        +59  calls check_credit (billing.py:14)

    Searched 7 functions in 3 files.

    $ echo 'The invoices never arrive in the mail' | tmp/main sample -n 1
    1. mailInvPDF (billing.py:30)  score 100
        +63  word "mail" in its name as mailInvPDF (in 1 function)
        +37  word "invoices" in its name as mailInvPDF (in 2 functions), short for "invoice" by billing.py:25

    Searched 7 functions in 3 files.

    $ tmp/main sample 'The coffee is cold'
    No function matches this ticket.
    Searched 7 functions in 3 files.

The source is a folder or one file. `-n` sets how many functions are listed (5), and `--tests`
searches test files too. Without it, the answer says how many were left out. It exits with 0 for an
answer, even an empty one, with 1 if part of the source couldn't be searched, which it names on
standard error, and with 2 if there's no answer.

The source is indexed afresh on each run, so an answer is never stale. That takes a second or two
for 30,000 lines, and about 25 seconds for Python's own library of 21,000 functions. A pasted log can
add minutes, if its lines have different quotes or errors. Against that library, 5,000 lines of JSON
took four to seven minutes, and against 2,400 functions, half a minute.

## How it scores
- **Words.** A word is worth more the fewer functions have it, and most in a function's name. Names
  are split into their words, and abbreviations are guessed from the comments near them. Endings are
  ignored, so "logging in" finds `login` as "log in" does.
- **Quotes.** A quoted message earns 25 points a word, and the best score of any function with neither a
  quote nor a crash. A function's messages include the constants that it reads, from a class or an object of
  one too, and those of the exceptions that it raises.
- **Tracebacks.** The function that crashed earns 200 points, and the best score of any that didn't, in
  place of a quote's lead. Each function further out earns half as much as the one before.
- **Calls.** 30% of what a function matches by itself crosses each call, up and down, divided by how
  many callers the called function has. A function keeps its three strongest links.

A ticket's color codes are ignored. NOTES.md has the details. Python's `ast` and `tokenize` read the source
(src/outline.py), in a sandbox with no access to your files. The rest is in Stet, starting at src/search.stet.

## Signatures
    $ tmp/main sample -n 1 <<'END'
    The invoices never arrive in the mail.

    Kind regards,
    Dana, Credit and Stock Orders
    END
    1. mailInvPDF (billing.py:30)  score 100
        +63  word "mail" in its name as mailInvPDF (in 1 function)
        +37  word "invoices" in its name as mailInvPDF (in 2 functions), short for "invoice" by billing.py:25

    Searched 7 functions in 3 files.
    Left out the signature, from line 3.

A mail's signature gives no words. It starts at the first sign-off with a line above it that isn't blank, and
runs to the end of the ticket, with any disclaimer and older replies. A sign-off is a line that holds only `--`,
or only `Thanks`, `Thank you`, `Regards`, `Kind regards` or `Best regards`, in any case. Those five may end in
one comma, full stop or exclamation mark.

**Where the signature starts is a guess,** so the answer's last line says where it was taken to be.
- A signature after anything else, such as `Cheers,`, `Thanks, Dana`, `> Regards,` or just a name, isn't found,
  and its words count.
- A sign-off that comes early, such as `Thanks!` straight after `Hi Sam,` or a `--` in a pasted log, takes the
  words of all that follows. So does a real one above a P.S. or a forwarded complaint. Delete that line to get
  them back.

A quoted message or a traceback below the sign-off still counts, since those always come first. That includes
a disclaimer or a slogan that quotes one of the tool's own messages, with or without quotation marks.

## Tracebacks
    $ tmp/main sample -n 1 <<'END'
    Traceback (most recent call last):
      File "C:\shop\main.py", line 40, in <module>
      File "C:\shop\billing.py", line 10, in place_order
      File "C:\shop\billing.py", line 15, in check_credit
    AttributeError: 'NoneType' object has no attribute 'amt'
    END
    1. check_credit (billing.py:14)  score 444
       +200  crashed here (traceback, line 15)
        +19  word "error" in its code as ValueError (line 16, in 2 functions)
        +19  word "amt" in its code (line 15, in 2 functions)
        +30  called by place_order (billing.py:7)
       +176  for a crash, to put it above every function without one

    Matched 2 of 3 traceback frames.
    Searched 7 functions in 3 files.

A traceback may have lost its heading, have a mail's `>` marks, or be in a JSON string. Its paths and code
give no words and no quotes. The last of your functions that it names is the one that crashed.

**Which function a frame names is a guess,** since the path is from another machine and perhaps an older
version. A file is chosen by its name and its last folders, and a function by its name, with the line
choosing among namesakes. So:
- A library's frame is taken for yours if the file, its last folder and the function have the same names.
  For a file at the top of the source no folder is compared, so any `utils.py` fits yours.
- A frame names nothing if its file, last folder or function has been renamed, or two files fit equally well.
- If lines have moved, a frame may name the wrong one of two methods with the same name, and a `<lambda>`
  or `<listcomp>` the wrong function.

A frame has to end its line, so a traceback that's been run together on one line isn't followed.

What follows the colon of an error line is a quote, so `ValueError: Declined` quotes `Declined`. That holds
for a traceback's error line, and for any line or quote that starts with a name such as `ValueError`. A lone
word in single marks there, as in `KeyError: 'name'`, is a value and no quote. An error with no text, such as
`AssertionError`, ends its traceback too, and gives only words. A line below the sign-off is never the error
line of a frame above it.

## What counts as a quote
Case, accents and whatever is between the words are ignored, though "e-mail" is two words and "email" is
one. A placeholder stands for any words. But a message such as `Invoice {id}` would then fit any sentence
that begins that way. So a quote needs enough of the message's *own words*: those that are written in the
source, and appear whole in the quote. A *telling* word is one that isn't filler, a single letter or a
short number.

| In the ticket | Own words that it needs | Counts | Doesn't |
|-|-|-|-|
| A whole message with no values | Any | "No" | |
| A whole message with values | Three, or two with a telling one | "The post code is missing" for `{x} is missing` | "No such post code exists" for `No such {x}` |
| The same, if the quote has a colon that isn't between two digits, or at most two words besides numbers | One telling one will do | "Missing postcode" for `Missing {x}` | "Missing at 10:30 today" |
| The same, if no message fits the quote in another way, and the values together are at most two words, neither of them filler | One telling one, or any two | "Missing post code", or "No such postcode" for `No such {x}` | "Invoice total is wrong" for `Invoice {id}` |
| A whole message with more around it | Three, or two with a telling one | "Error: no paper" for `No paper` | "Error: declined" for `Declined` |
| Part of a message, with no values | Three, or two with a telling one | "no paper" for `There is no paper` | "is no" |
| Part of a message, with values | Three, and over half of the quote | "Order 17 failed to" for `Order {x} failed to ship` | "Order 17 failed" |
| A whole message without quotation marks | Four, with two telling ones, and at least half of the words from the first to the last | The order is late | It is too late |

The row about two words of values is a guess. Those words run from space to space, so "/srv/report.csv" is
one. It misses "Deleting my report.csv" for `Deleting {x}`, and takes "Invoice looks wrong" for `Invoice {id}`.

A message also matches with its HTML tags left out, and with entities such as `&amp;` read as their
characters. Its reason shows it as it's written, and tags that weren't quoted earn nothing. A quote also
matches with JSON's escapes undone, such as `\n`, `\"` and `\u00e9`, and `C:\new` still matches as written.

A message then gives way if another has the same words of the quote as its own, and more. It never does if
it's the whole quote, and has two own words or more that make up at least half of it. One without quotation
marks counts whatever else is quoted. What isn't a quote still counts as words, unless it's in the signature.

## Limits
REVIEWS.md has examples of most of these.

**Words**
- Abbreviations are guesses. One chance likeness in a comment can teach the whole source a wrong one, and
  some, such as `usr` and `db`, aren't learned.
- Splitting a run-together name is a guess too. `getinvoice` isn't split, and nor is `sendinvoice` if a comment
  or a message mentions it.
- A module's or a class's docstring isn't searched, and nor is a comment with a blank line between it and the `def`.

**Messages that are missed, or given to the wrong function**
- One that a script's top level prints, or that's added to a table by another file, a loop, `setdefault`,
  `insert`, `add` or `Texts.LATE = …`.
- One that's reached by `Err(code).value`, `Err[code].value`, `_(TEXT)`, `TABLE.copy()`, `MappingProxyType` or
  `[A, B] = …`, or through an object that's passed in, returned by a call or made in another method.
- One after a color that's filled in, as in `\033[{RED}m`, or after `\033[K`. So is one with Rich's `[red]`,
  Qt's `&` or `% d` in it, or that's cut off in the middle of a word.
- With two bases that share a parent, `self.text` may get a text that's been overridden.
- A helper such as `tr("late")` has all the texts in its table, so it comes first, and the right caller scores no
  more than the others.
- An import may be taken for a nearer module of the same name.

**Tickets**
- A stray apostrophe, as in `'24`, can hide a later quote, or make one of the words up to the next apostrophe.
- Whatever is taken for a quote counts in a signature too. That may be one word in quotation marks, or a short
  message such as `Help Desk` if the whole mail is in quotation marks or a code fence.
- A traceback isn't followed in a Python string's single marks, in JSON inside JSON, or with CSV's doubled marks.
  An error line behind a prefix, such as a log's time or `web |`, isn't recognized.
- A raw mail isn't decoded, so `&quot;` quotes nothing and an attachment's letters count as words. A file's name,
  given in place of the ticket, is searched as the complaint.

**Calls**
- A link may be false or missing if a method comes from a library's class or from two bases, if a function is
  defined twice or replaces an import, or if classes in two files have a method of the same name. That can also
  give a helper too few callers, and so too little discount.

## What's proved, and what's tested
The proofs start from what Python found in each file, and none of those functions or their messages is lost.
Finding them, following constants, exceptions, objects and calls, decoding the ticket, taking out its colors,
splitting text into words, and all printing are only tested. So a proof about quotes or crashes covers those
that were found, and doesn't say that the right ones were. "Limits" above has cases where they aren't.

**Crashes come first.**
- Proved: each function listed as a crash comes before each one that isn't, and has a higher score.
- Proved: the last function that each traceback was found to name is listed as a crash, unless other crashes
  fill the list. No other function is listed as one.
- Proved: a crash earns 200 points. A function has at most one reason from tracebacks, and none unless a
  frame names it.
- Proved: if no frame and no error line is found, reading tracebacks leaves the ticket's text unchanged.
- Only tested: finding the tracebacks and error lines, working out which function a frame names, the count
  of frames, the points further out, and the size of the leads.

**Quotes come next.**
- Proved: each function listed with a quote comes before each one with neither a quote nor a crash, and has
  a higher score.
- Proved: if a quote that was found is exactly one of a function's messages, that function is listed with a
  quote, unless others with quotes or crashes fill the list. The quote may be in marks or follow an error's
  colon. The message may be as it's written, or as it looks on a web page.
- "Exactly" means the whole message, word for word. If values are filled in, each is made of whole words, and
  the message's own words are at least three and at least half of the quote.
- Only tested: pairing up the quotation marks, splitting a message with values into words and placeholders,
  working out how a page looks, quotes with JSON's escapes undone, the other quotes in the table above,
  quotes inside quotes, an error's values, and that a phrase which doesn't fit isn't taken for a quote.

**A signature adds only quotes and frames.**
- Proved: the signature starts at the first sign-off that has a line above it which isn't blank. That
  sign-off's line number is passed on to be printed.
- Proved: points for shared words come only from above the signature, or from the whole ticket if it has none.
  Quotes and frames come from the whole ticket.
- Not proved, and not always true: that a signature's words never lift a function. Words there that are taken
  for a quote, even one word in quotation marks, can put a function first.
- Only tested: which lines are sign-offs, and that no line below one is the error line of a frame above it.

**Scores add up.**
- Proved: each score is the sum of its reasons, and a listed function has all the reasons that were found for
  it. The ranking puts functions in order of score, and lists none twice.
- Proved: a function that matches is left out only if the list is full. Each one listed then scores at least
  what that function earned for its frames, words, quotes and links.
- Only tested: how many points a word or a quote is worth, and that the printed numbers add up too.

**No match, no guesses.**
- Proved: the list is empty exactly when no word, quote or frame earned any function a reason.
- Only tested: finding the shared words, with their endings, compounds and abbreviations.

**Helpers are discounted.**
- Proved: each link is one of the calls that were found. It's worth 30% of the other function's points for
  frames, words and quotes, divided by the number of callers and rounded down. A listed function has up to
  three links. A call gives it no link only if that would be worth under a point, or it has three as strong.
- Only tested: working out who calls whom, and so the number of callers.

**What's skipped is named.**
- Proved: each .py or .pyw file that the walk of the folder lists is either searched or counted as skipped, apart
  from hidden files and tests that weren't asked for. All that's skipped is passed on to be printed, and
  the exit code is then not 0.
- Not named: hidden files and folders, virtual environments, site-packages, node_modules, and files that
  don't end in .py or .pyw in lower case. Any folder with a pyvenv.cfg is taken for a virtual environment.
  Those are left out with no warning.
- Only tested: which folders the walk enters, that a linked or unreadable folder is counted as skipped, and
  the count of test files that were left out.

**The source is only read.**
- Checked by the compiler: the Stet code changes no file and starts no program.
- Checked at run time: it can only read the source that you name, and Python is kept in its sandbox.
- Only tested: that Python parses the source without running it.
