# Notes

## Rules that must always hold
1. A function that crashed ranks above every one that didn't, and one with a message that I quoted ranks above
   those that merely share my words. Neither is ever cut from the list to make room for one that belongs below it.
   A traceback or a quote counts wherever it is, even in my signature. README.md says which quotes count, and
   its "Limits" has the messages, quotes and tracebacks that aren't found.
2. Each score is the sum of the reasons listed under it.
3. If nothing in my ticket matches, I'm told so, and get no guesses.
4. A helper that everything uses doesn't rise, or lift its callers, just because everything uses it.
   But one that looks up a table of texts by any key has all of those texts as its own.
5. If part of the source couldn't be searched, I'm told which part. What README.md says is left out with no
   warning isn't counted as part of it.
6. The source is only read. It's never run or changed.
7. No function is listed, or lifted, merely for sharing words with my signature. That's one whose sign-off is
   found, and it doesn't cover words that are taken for a quote, even by stray marks around them.
8. A ticket with colors gets exactly the answer that it gets without them.

## Other rules
Source
- A .pyw file is treated as a .py file in every way, though an import means a.py if there's an a.pyw too. Any
  other file, such as a script with no extension, is searched only when it's named as the source.
- Test files are test_*.py, *_test.py, tests.py and conftest.py, whatever is in them. Their count is on the line
  after "Searched", or on standard error if there's no answer.
- Links aren't followed. Each is reported as skipped, unless it gives a relative path to a file in the
  source, and its own name doesn't end in .py. So one that leaves the source is always reported.
- A file is parsed by the Python that the program was built with. Newer syntax gets it skipped.
- Only functions are listed. A lambda is part of the function around it, and a nested function is listed by itself.
- Functions with the same score are listed by path, and then by line.

Tickets
- A ticket is UTF-8, or UTF-16 with its byte-order mark. Any other byte is read as Windows-1252.
- A color is the escape character, raw or as `\u001b` in any case, then `[`, any digits and semicolons, and `m`.
  Colors are taken out of a ticket before anything else is read, and out of the source's messages. Other
  codes and spellings stay, such as `ESC[K` or a ticket's `\033[31m`.
- CRLF and spaces around a sign-off, even no-break ones, make no difference. Its line is counted from 1, with
  every line of the ticket. A line ends at LF or CRLF, and not at a JSON string's `\n`.
- A signature gives no words even in a quote or an error line.

Words
- Filler such as "please" or "not", single letters and numbers under three digits match nothing.
- Case and accents are ignored. Endings are taken off by rule, so a few different words meet, such as "state" and
  "statement", and a few forms don't. There are no synonyms, and no mending of typos.
- A word before `in`, `out`, `on`, `off`, `up`, `down` or `back` also matches the two run together, whatever its
  ending, unless it's filler. So `log in`, `logging in` and `logged in` each give the word "login". Each also
  gives "loggedin" to a function that has `logged_in` and no `login`.
- A word or such a pair counts once for a function, and for less in the body of a long one.
- An abbreviation is a word's beginning, its first letter and some consonants, or some words' initials,
  within two lines of a comment that has them. A function's own meaning wins, then its file's, and then
  the commonest.

Quotes
- These marks quote, even if doubled: `" “ ” „ « » 「 」 『 』`, `' ‘ ’ ‚`, `‹ ›` and backticks. A quote has to
  be closed, by any mark of its group. Those in `users' page`, `5" label` and `Home » Orders` start none.
- Between two letters, each of ``' ’ ‘ ´ ` ʼ ′ ＇`` is an apostrophe, and starts no quote.
- A message counts once for a function, at its fullest quote, however often the ticket repeats it.
- Of nested quotes, the outer one counts. So does an innermost one, for a function with no other quote,
  unless its words are all in or next to a message that the outer one matched, and so may be a value.
  A message hides none if it's a short one that counts because nothing else fits, or if it only fits
  with markup or escapes undone. So outside an error line, the 'email' of `"Unknown field 'email'"` is no
  quote if the message is `Unknown field {x}`, but is one if it's `Unknown field <b>{x}</b>`.
- A quote with JSON's escapes is read with all of them undone, and with none. A message that gives way in
  the reading with the fullest match doesn't count by the other, unless it's the whole quote there.

Messages
- Placeholders are those of f-strings, `%` and `str.format`, a Template's `$name` in lower case, and the
  values in a `+` or a `print`.
- Bytes that are UTF-8 are read as a string is, and other bytes are no message.
- A docstring isn't a message, and nor is a key such as the one in `row["total"]`.
- A tag such as `<br>` or `<td>` parts the words around it. One such as `<b>` or `<span>` may or may not.

Constants
- A constant that's assigned twice has both values. It has what its own file adds outside any function, by a key,
  `update`, `append`, `extend` or an operator such as `+=`, and nothing that's added another way. One that's built
  from other constants has only its own text, and not theirs. But one that holds another in a dict, a list or a
  tuple, or is a second name for it, has its messages, at any depth and through imports.
- A function that reads a dict by a literal key, or by one in capitals such as `Code.LATE`, has just that
  entry. With any other key, and with a list, it has all of the messages. A later key narrows them again,
  so `TEXTS[language]["late"]` has each language's "late" entry, and no other. What's built by a call,
  other than `dict`, isn't narrowed, except to an attribute of its class.
- A method that reads `self.text` or `cls.text` also has the `text` of each of its class's subclasses,
  even one that a subclass inherits from another base. But `self.text = "…"` in a method sets no constant. That
  message belongs to the method that sets it, and not to one that prints `self.text`.
- An object is read as its class is, if the class is called in the function that reads it or one around that, or
  in a constant. A constant such as `Page("Orders")` also gives its arguments for an attribute that they may set.
  That's one which the source anywhere assigns, annotates in a class or passes by keyword.
- A function that names an exception class, to raise it or otherwise, has the messages of the class's variables,
  and of those that it inherits, in Python's order, and doesn't replace with a variable or a method. They are
  "from" the class that sets them.
- A class is an exception if it or an ancestor is named by a `raise`, derives from one of Python's own
  exceptions, or has a name that ends in `Error` or `Exception`. So one below a library's `NotFound` isn't, if
  it's only raised out of a table or by a factory.
- A reason's "from" names the constant or entry where the text is written, down to the last key that
  narrowed it. It leaves out a list's positions, and keys that are worked out.

Names and calls
- A name is followed through the modules that import it and the classes that inherit it. An import
  matches any module whose path ends the same way, so a library's `mail.send` may be taken for the tool's.
  A method or a single attribute is looked for in all of a first base's ancestors before a second base.
- If the source is a package that imports from its own `__init__.py` by name, give it by that name, and
  not as `.`.
- A method of an object whose class isn't known is linked only if one class has it, in the whole source
  or else in the caller's file. A function that's passed along and not called isn't linked.

Tracebacks
- A frame is `File "PATH", line N, in NAME`. A traceback's frames run until its error line or the next
  heading. Its error line is the first after a frame that's indented no more than that frame, and starts with a
  name, perhaps dotted, a colon and a space. Or it holds only such a name, whose last part starts with a capital.
- If the sign-off comes before a traceback has ended, any frames further down with no heading are part of it.
- Text may come before a frame or a stock line, such as a log's time, and only punctuation after it. So
  `File "a.csv", line 3, in column B` is no frame.
- Curly quotation marks and CRLF make no difference. A tab is eight spaces. Only a mail's `>` is a margin, so
  behind any other, such as `web |`, the code under a frame still gives words and quotes.
- A JSON string is read as lines, with its escapes undone, only if it has a frame, or a line that's just a
  heading or other stock text. Its other lines are still a quote.
- Headings, and Python's lines that join tracebacks or count repeats, give no words and no quotes. The code under
  a frame is the deeper lines straight under it, as far as a blank line.
- A file fits a frame if it has PATH's file name, and its last folder too unless either path has none. Of
  several, the one that shares the most final folders is taken, then the one with the fewest folders, and
  none if that ties. Case counts. A drive, `.` and `..` aren't folders, and nor is the source's own name.
- Of the file's functions called NAME, a frame names the last whose `def` is at or before line N, or else the
  first. `<module>` names none, and any other NAME in angle brackets the innermost function around line N.
- The halving of points outward from a crash passes over repeats, and rounds down, but not below 1. A function
  keeps its highest such reason, or the earliest of equals. It's listed first, and crosses calls as words and
  quotes do.
- If the ticket has frames, the line before "Searched" says how many of them named a function.

Error lines
- Outside a traceback, a line or a quote is an error line if it starts with a name that ends in `Error` after
  other letters, and a colon. `csv.Error:` and `S3Error:` do, and `Error:` doesn't.
- An error line gives words too, and quotes inside it count as they do elsewhere.
- Every lone word in single marks there is a value, as both are in `'Cart' object has no attribute 'user_id'`.
  A word runs from space to space. A value may be part of a longer message, but `'user_id'` doesn't quote `User ID`.
