# Reviews

## 2027-01-09, of d87fc18: five bugs

**Tried.** 959 messages raised by twelve real packages, with values filled in, each quoted in one of seven
ways, and all were found. Eleven real tracebacks, each pasted in twelve ways. Six signatures against eleven real
packages. Odd sign-offs, marks and encodings, and long logs. Source that's cut short, empty, linked, copied or
inside another project, and the program's answer as its own ticket. Nothing panicked.

The cases below search a folder with this a.py, unless they say otherwise.

    def print_label(parcel):
        pass
    def refund(order):
        print("Please contact customer service for a refund")
    def menu():
        return ["Help Desk", "Reports"]
    def weigh(parcel):
        print("\x1b[31mScale is not ready\x1b[0m")
    def scale_ready():
        pass
    def export():
        raise ValueError("Users' list empty")
    def empty_user_list():
        pass

### Bugs, worst first

**1. A signature's words put a function first, after an error that has no text.**

    The label is blank.
      File "/srv/lib/spool.py", line 2, in send
    AssertionError

    Regards,
    Dana
    Team: Customer Service

- Right: `print_label` first and no `refund`, as when the signature is trimmed by hand, or the error is
  `AssertionError: x`. By rule 9, a signature's words list nothing, and this one has no quotation marks, no
  error and no whole message. NOTES.md's wording of an error line allows this, but the ticket doesn't.
- Got: `1. refund`, for `quoted message "Please contact customer service for a refund"`, and then
  `Left out the signature, from line 5.`

**2. A pasted JSON log takes minutes.** The source is Python 3.11's own library, and the ticket (548 KB) is
what this prints:

    import json
    for i in range(5000):
        print(json.dumps({"ts": f"10:00:00.{i:06}", "path": f"/api/orders/{i}",
                          "msg": f"Request {i} was handled for the user in 5 ms"}))

- Right: about a minute. README.md gives 25 seconds for this source, and says that a log of thousands of lines
  "can add as much again".
- Got: 254 seconds, against 28 for a one-line ticket. With a request id on each line too, 1,000 lines took 104
  seconds and 5,000 took 411. Against awscli's 2,411 functions, those 5,000 lines took 29 seconds, and one line 4.

**3. A message that's quoted with its colors is missed.** The ticket is a line of a container's log,
`{"log":"\u001b[31mScale is not ready\u001b[0m\n"}`. The same happens with
`printf 'It says "\033[31mScale is not ready\033[0m"'`.
- Right: `weigh` first, with a quote. That's exactly what it prints (SPEC.md, rule 1), and NOTES.md says that a
  terminal's colors are ignored. Without the colors it's first.
- Got: `1. scale_ready`, which only shares words, and `2. weigh`, with no quote.

**4. Two apostrophes make a signature's words count.**

    The '24 label is blank.

    Regards,
    Dana
    Help Desk, Teachers' Union

- Right: only `print_label`, as with `2024` for `'24`. Nothing is quoted, so rule 9 applies. Without quotation
  marks, a message needs four words.
- Got: `1. menu`, for `quoted message "Help Desk"`, and then `Left out the signature, from line 3.` It's the
  same with no apostrophes, if the whole mail is in a code fence or in double marks.

**5. An apostrophe earlier in the ticket loses an exact quote.** The ticket is
`Since '24 it says "Users' list empty"`.
- Right: `export` first, with a quote, as with `2024` for `'24`. Its whole message is in double marks (rule 1).
- Got: `1. empty_user_list`, which only shares words, and `2. export`, with no quote.

### For the owner to decide
Each of these follows README.md or NOTES.md, or isn't settled by them, and could mislead a user.

- **Any quoted word in a signature can take first place.** The open question in NOTES.md speaks of a disclaimer
  that's one of the tool's messages, but a one-word string or a piece of a message is enough. Under "The upload to
  the bucket hangs", the stock wording `This message and any attachments (the "message") are confidential` gave
  awscli's first three places to functions with the string "message". It displaced flask's first function too.
  `Robert "Max" Smith`, and `reply with "unsubscribe" or "remove"`, each listed functions in two of eleven packages.
- **A sign-off is missed, or comes early.** After `Cheers,`, the line `Customer Service, Refunds` puts `refund`
  first, with no warning. `Hi Sam,`, `Thanks!` and `The label is blank` on three lines match nothing, though the
  last line of the answer says why.
- **A library's frame is taken for yours.** A last frame in `site-packages/other/a.py`, `in export`, makes your
  `export` the crash, above the function that really called the library.
- **Some tracebacks aren't followed.** One that's run together on a line, in a Python string's single marks, or in
  JSON inside JSON (a container's log of a JSON logger) gives no crash and no count of frames. One with CSV's
  doubled marks gives `Matched 0 of 1 traceback frame.`
- **An error line behind a prefix isn't one.** After a log's time or `web |`, `ValueError: Disk full` is no
  quote of `Disk full`. Behind the `|` of Python's own exception groups, `KeyError: 'x'` quotes the string "x".
- **Some messages belong to no function.** One that a script's top level prints isn't found. Nor is an Enum's
  that's read by `Err[code].value` or `Err(code).value`, though `Err.LATE.value` is.
- **Some source is left out with no warning, and exit code 0.** That's a script with no extension, a `LABEL.PY`,
  and the tool's own code in a subfolder that also has a pyvenv.cfg.
