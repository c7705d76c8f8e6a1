# Reviews
Bugs 1 and 3 of the first review, and 1 to 3 of the second, have been fixed. The owner accepts the other findings,
and README.md gives them as limits.

## 2027-01-09, of d87fc18: five bugs

**Tried.** 959 messages raised by twelve real packages, with values filled in, each quoted in one of seven
ways, and all were found. Eleven real tracebacks, each pasted in twelve ways. Six signatures against eleven real
packages. Odd sign-offs, marks and encodings, and long logs. Source that's cut short, empty, linked, copied or
inside another project, and the program's answer as its own ticket. Nothing panicked.

The cases below search a folder with this a.py, unless they say otherwise.

    def print_label(parcel):
        pass
    def refund(order):
        print("Please contact customer service for a refund")
    def menu():
        return ["Help Desk", "Reports"]
    def weigh(parcel):
        print("\x1b[31mScale is not ready\x1b[0m")
    def scale_ready():
        pass
    def export():
        raise ValueError("Users' list empty")
    def empty_user_list():
        pass

### Bugs, worst first

**1. A signature's words put a function first, after an error that has no text.**

    The label is blank.
      File "/srv/lib/spool.py", line 2, in send
    AssertionError

    Regards,
    Dana
    Team: Customer Service

- Right: `print_label` first and no `refund`, as when the signature is trimmed by hand, or the error is
  `AssertionError: x`. By rule 9, a signature's words list nothing, and this one has no quotation marks, no
  error and no whole message. NOTES.md's wording of an error line allows this, but the ticket doesn't.
- Got: `1. refund`, for `quoted message "Please contact customer service for a refund"`, and then
  `Left out the signature, from line 5.`

**2. A pasted JSON log takes minutes.** The source is Python 3.11's own library, and the ticket (548 KB) is
what this prints:

    import json
    for i in range(5000):
        print(json.dumps({"ts": f"10:00:00.{i:06}", "path": f"/api/orders/{i}",
                          "msg": f"Request {i} was handled for the user in 5 ms"}))

- Right: about a minute. README.md gives 25 seconds for this source, and says that a log of thousands of lines
  "can add as much again".
- Got: 254 seconds, against 28 for a one-line ticket. With a request id on each line too, 1,000 lines took 104
  seconds and 5,000 took 411. Against awscli's 2,411 functions, those 5,000 lines took 29 seconds, and one line 4.

**3. A message that's quoted with its colors is missed.** The ticket is a line of a container's log,
`{"log":"\u001b[31mScale is not ready\u001b[0m\n"}`. The same happens with
`printf 'It says "\033[31mScale is not ready\033[0m"'`.
- Right: `weigh` first, with a quote. That's exactly what it prints (SPEC.md, rule 1), and NOTES.md says that a
  terminal's colors are ignored. Without the colors it's first.
- Got: `1. scale_ready`, which only shares words, and `2. weigh`, with no quote.

**4. Two apostrophes make a signature's words count.**

    The '24 label is blank.

    Regards,
    Dana
    Help Desk, Teachers' Union

- Right: only `print_label`, as with `2024` for `'24`. Nothing is quoted, so rule 9 applies. Without quotation
  marks, a message needs four words.
- Got: `1. menu`, for `quoted message "Help Desk"`, and then `Left out the signature, from line 3.` It's the
  same with no apostrophes, if the whole mail is in a code fence or in double marks.

**5. An apostrophe earlier in the ticket loses an exact quote.** The ticket is
`Since '24 it says "Users' list empty"`.
- Right: `export` first, with a quote, as with `2024` for `'24`. Its whole message is in double marks (rule 1).
- Got: `1. empty_user_list`, which only shares words, and `2. export`, with no quote.

### For the owner to decide
Each of these follows README.md or NOTES.md, or isn't settled by them, and could mislead a user.

- **Any quoted word in a signature can take first place.** The open question in NOTES.md speaks of a disclaimer
  that's one of the tool's messages, but a one-word string or a piece of a message is enough. Under "The upload to
  the bucket hangs", the stock wording `This message and any attachments (the "message") are confidential` gave
  awscli's first three places to functions with the string "message". It displaced flask's first function too.
  `Robert "Max" Smith`, and `reply with "unsubscribe" or "remove"`, each listed functions in two of eleven packages.
- **A sign-off is missed, or comes early.** After `Cheers,`, the line `Customer Service, Refunds` puts `refund`
  first, with no warning. `Hi Sam,`, `Thanks!` and `The label is blank` on three lines match nothing, though the
  last line of the answer says why.
- **A library's frame is taken for yours.** A last frame in `site-packages/other/a.py`, `in export`, makes your
  `export` the crash, above the function that really called the library.
- **Some tracebacks aren't followed.** One that's run together on a line, in a Python string's single marks, or in
  JSON inside JSON (a container's log of a JSON logger) gives no crash and no count of frames. One with CSV's
  doubled marks gives `Matched 0 of 1 traceback frame.`
- **An error line behind a prefix isn't one.** After a log's time or `web |`, `ValueError: Disk full` is no
  quote of `Disk full`. Behind the `|` of Python's own exception groups, `KeyError: 'x'` quotes the string "x".
- **Some messages belong to no function.** One that a script's top level prints isn't found. Nor is an Enum's
  that's read by `Err[code].value` or `Err(code).value`, though `Err.LATE.value` is.
- **Some source is left out with no warning, and exit code 0.** That's a script with no extension, a `LABEL.PY`,
  and the tool's own code in a subfolder that also has a pyvenv.cfg.

## 2027-01-09, of b063c9c: seven more bugs

**Tried.** The review above varied the ticket, so this one varied the source: ways to keep, inherit, import and
color a message, and calls, comments, compound names, endings and abbreviations. Also odd encodings and file names,
deep nesting, a 20 MB resource file, a table of 42,000 rows, 1,200 files that share two names, a 5,000-word
message, a 4 MB attachment, and bad options. Of 23 real packages, the slowest took 22 seconds, and the largest
240 MB. Nothing panicked. The code hasn't changed since the review above, so its five bugs are still open.

Each case searches a folder with just the source that's shown.

### Bugs, worst first

**1. A function that raises an exception gets its parent class's message, and loses its own.**

    class ShopError(Exception):
        message = "Something went wrong"
    class Refused(ShopError):
        message = "The order was refused"
    class SoldOut(Refused):
        message = "That item is sold out"
    def reserve():
        raise SoldOut()
    def item_sold():
        pass

- Right: `reserve` is first with a quote for `"That item is sold out"` (rule 1), and `"The order was refused"`
  matches nothing. Both are so if the class is named `SoldOutError`.
- Got: for the first, `1. item_sold`, which only shares words, and `2. reserve`, with no quote. For the second,
  `1. reserve`, for `quoted message "The order was refused"`, which it never shows.

**2. "Logging in" doesn't find `login`, nor "logged out" `logout`.** The source is `def login(): pass` and
`def logout(): pass`, and the tickets are `Logging in fails` and `I keep getting logged out`.
- Right: `login` for one and `logout` for the other, as for `I cannot log in` and `I cannot log out`. NOTES.md
  says that English endings are ignored.
- Got: `No function matches this ticket.` In the docker package, `DaemonApiMixin.login` is first for
  `I cannot log in`, and 107th for `Logging in fails`.

**3. A class's constant is missed when it's read through an object.** The ticket is `"The parcel is late"`.

    class Texts:
        LATE = "The parcel is late"
    texts = Texts()
    def track():
        print(texts.LATE)
    def late_parcels():
        pass

- Right: `track` first, with a quote, as with `Texts.LATE`. By NOTES.md, a message in a constant belongs to each
  function that uses the constant.
- Got: `1. late_parcels`, which only shares words, and `2. track`, with no quote.

**4. A message that another file adds to a table is missed.** The ticket is `"The gate is locked"`.

    # errors.py
    ERRORS = {}
    def show(code):
        print(ERRORS[code])

    # gate.py
    from errors import ERRORS
    ERRORS["gate"] = "The gate is locked"

- Right: `show`, with a quote, as when that last line is in errors.py. By NOTES.md, a constant "has what's added
  to it outside any function".
- Got: `No function matches this ticket.` Even within one file, it's the same for what's added by a dict's
  `setdefault`, a list's `insert`, a set's `add` or `Texts.LATE = "…"`.

**5. A message is missed if its color is filled in.** The ticket is `"Scale offline"`.

    def weigh():
        print(f"\033[{RED}mScale offline\033[0m")
    def scale_offline():
        pass

- Right: `weigh` first, with a quote, as with `31` for `{RED}`. That's all that the user sees (rule 1), and
  NOTES.md says that a terminal's colors are ignored.
- Got: `1. scale_offline`, which only shares words, and `2. weigh`, with no quote. It's the same after `\033[%dm`,
  or after the `\033[K` that clears a progress line.

**6. With two bases, a method gets a message that's been overridden.**

    class Base:
        text = "Something went wrong"
    class Logged(Base): pass
    class Card(Base):
        text = "The card was declined"
    class Pay(Logged, Card):
        def show(self): print(self.text)

- Right: `Pay.show`, with a quote, for `"The card was declined"`, since that's what Python prints (rule 1).
- Got: `No function matches this ticket.` It's quoted for `"Something went wrong"` instead, which it never prints.
  A call of `self.save()` is likewise linked to `Base.save`, and not to the `Card.save` that runs.

**7. Some compound names aren't split, and a comment can stop it.** The ticket is `The invoice is wrong`.

    def getinvoice(): pass
    def sendinvoice(): pass
    def total(invoice, send, get): pass

- Right: all three are listed. SPEC.md says that compound names are split, and neither README.md nor NOTES.md
  gives a limit.
- Got: `sendinvoice` and `total`, but no `getinvoice`. With `# see sendinvoice` on the last line, only `total`.
  `sendinvoice` is also lost if it logs `"sendinvoice started"`.

### For the owner to decide
Each of these follows README.md or NOTES.md, or isn't settled by them, and could mislead a user.

- **A table of texts hides the function that shows one.** If 41 functions call `tr("late")` and the like, and `tr`
  returns `TEXTS[key]`, then `tr` is first, quoted or not. The right caller gets one point, as do the other 40,
  which sits badly with rule 4. If each does `t = TEXTS[language]` and then `t["late"]`, all of them are quoted,
  and the first five in the file are listed.
- **One chance likeness teaches the whole source a wrong abbreviation.** In the docker package, a docstring makes
  `id` mean "instance detach". For `It will not detach`, places 2 to 4 go to `get_context_id`, `Model.id` and
  `Model.short_id`. Beside `url`, `# The server may be unreliable.` puts an unrelated `shorten_url` first for
  `The scale is unreliable`. README.md doesn't call abbreviations a guess. Meanwhile `usr` isn't learned from
  "user", `db` from "database" or `dept` from "department".
- **Much of the source's prose is never searched.** A word that's only in a class's or a module's docstring, or in
  a comment with a blank line between it and the `def`, gives `No function matches this ticket.`
- **An import may be taken for a nearer namesake.** In the package app/, `from messages import LATE` gets the text
  of app/messages.py, though Python takes the messages.py at the top. The right quote is missed, and the wrong
  one counts.
- **Some links are false or missing.** `self.destroy()` in a subclass of `tk.Tk` is said to call an unrelated
  `Database.destroy`. A `send` that's imported and then redefined is linked to the import. Of two functions defined
  under `if` and `else`, the first has no callers. A helper method with 31 callers counts as having one, the one in
  its own file, if a class in another file has a method of that name.
- **Some messages aren't quotes as they look on the screen.** Those are Rich's `[red]Declined[/red]`, Qt's
  `E&xit program`, `"Saved % d rows"`, and one that's cut off in a word, as in `"Credit limit exceeded for this acc..."`.
- **Some constants aren't followed.** Those are `Q = _(P)`, `E = D.copy()`, `MappingProxyType(D)`,
  `[A, B] = […]`, and a table that's filled by a loop over pairs.
- **A raw mail isn't decoded.** `&quot;` and `=E2=80=9C` don't quote, and a base64 attachment's random letters count
  as words. A ticket's file name, given in place of the ticket, is searched as the complaint with no warning.
