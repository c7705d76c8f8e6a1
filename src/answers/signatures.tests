// Whole answers to tickets with a signature.
import server/scenarios { run_command, write_file }
import ../main { expect_answer, expect_answer_from, utf16, with_tool }
import ../samples { counter }

const parcels = """
  def print_label(parcel):
      pass
  def notify_sender(parcel):
      pass
  def delete_recipient(name):
      notify_sender(name)
  def weigh(parcel):
      raise ValueError("The scale is not ready")

  """

test "a signature's words list no function, and the answer says where it starts" with scenarios {
  ticket = """
    The label is blank.

    Kind regards,
    Dana
    If you aren't the recipient, notify the sender and delete this.

    """
  expect_answer(parcels, ticket, """
    1. print_label (a.py:1)  score 49
        +49  word "label" in its name as print_label (in 1 function)

    Searched 4 functions in 1 file.
    Left out the signature, from line 3.

    """)
}

test "the signature's line is given when nothing matches too" with scenarios {
  ticket = "The coffee is cold\r\n-- \r\nDana, Parcel Desk\r\n"
  expect_answer(parcels, ticket, """
    No function matches this ticket.
    Searched 4 functions in 1 file.
    Left out the signature, from line 2.

    """)
}

test "the signature starts at the first sign-off, and takes in older replies" with scenarios {
  ticket = """
    The label is blank, and it says "The scale is not ready"
      THANK YOU!
    Dana

    Did you notify the sender?
    Regards
    Sam

    """
  expect_answer(parcels, ticket, """
    1. weigh (a.py:7)  score 240
       +125  quoted message "The scale is not ready" (line 8)
        +33  word "scale" in a message (line 8, in 1 function)
        +33  word "ready" in a message (line 8, in 1 function)
        +49  for a quote, to put it above every function without one

    2. print_label (a.py:1)  score 49
        +49  word "label" in its name as print_label (in 1 function)

    Searched 4 functions in 1 file.
    Left out the signature, from line 2.

    """)
}

test "a mail that opens with thanks isn't all signature" with scenarios {
  ticket = "\nThanks,\nthe label is still blank.\nthanks\nDana, Label Desk, for each recipient\n"
  expect_answer(parcels, ticket, """
    1. print_label (a.py:1)  score 49
        +49  word "label" in its name as print_label (in 1 function)

    Searched 4 functions in 1 file.
    Left out the signature, from line 4.

    """)
}

test "a line that only looks like a sign-off starts no signature" with scenarios {
  ticket = "> Try again.\n> Regards,\n> Sam\nThanks for that\n---\nThe label is still blank\n"
  expect_answer(parcels, ticket, """
    1. print_label (a.py:1)  score 49
        +49  word "label" in its name as print_label (in 1 function)

    Searched 4 functions in 1 file.

    """)
}

test "the signature's line is the ticket's own, whatever a traceback leaves out" with scenarios {
  ticket = """
    Traceback (most recent call last):
      File "/srv/a.py", line 2, in print_label
        printer.send(parcel)
    TimeoutError: timed out

    Best regards.
    Dana, Parcel Desk

    """
  stdout = """
    1. print_label (a.py:1)  score 220
       +200  crashed here (traceback, line 2)
        +20  for a crash, to put it above every function without one

    Matched 1 of 1 traceback frame.
    Searched 4 functions in 1 file.
    Left out 1 test file (see --tests).
    Left out the signature, from line 6.

    """
  files = [("tool/a.py", parcels), ("tool/test_a.py", "def test_it():\n    pass\n")]
  expect_answer_from(files, ticket, stdout, command: "tool -n 1")
}

test "the signature's line comes last, even after a warning about skipped files" with scenarios {
  with_tool(() => {
    write_file("tool/broken.py", "def (")
    ticket = "\nThe coffee is cold\nRegards\nRefund Desk"
    run = match each(0..3) {
      0 => run_command("tool '{ticket}'")
      1 => run_command("tool", input: "\u{feff}{ticket}")
      else => run_command("tool", input: utf16(ticket, true))
    }

    expect run.exit_code == 1
    expect run.stdout == """
      No function matches this ticket.
      Searched 2 functions in 1 file.
      This answer may be incomplete: 1 file or folder couldn't be searched.
      Left out the signature, from line 3.

      """
  })
}

test "a message that's quoted below the sign-off is first, but earns nothing for its words"
    with scenarios {
  postscript = each(
    `P.S. It says "The scale is not ready"`,
    "> The scale is not ready",
    "ValueError: The scale is not ready",
  )
  expect_answer(
    parcels,
    "The label is blank.\nThanks,\nDana, Parcel Desk\n{postscript}\n",
    """
      1. weigh (a.py:7)  score 174
         +125  quoted message "The scale is not ready" (line 8)
          +49  for a quote, to put it above every function without one

      2. print_label (a.py:1)  score 49
          +49  word "label" in its name as print_label (in 1 function)

      Searched 4 functions in 1 file.
      Left out the signature, from line 2.

      """,
  )
}

test "a crash below the sign-off is first, but its error line gives no words" with scenarios {
  ticket = """
    The label is blank.
    --
    Dana
    Traceback (most recent call last):
      File "/srv/a.py", line 8, in weigh
    TimeoutError: no recipient
    """
  expect_answer(parcels, ticket, """
    1. weigh (a.py:7)  score 249
       +200  crashed here (traceback, line 8)
        +49  for a crash, to put it above every function without one

    2. print_label (a.py:1)  score 49
        +49  word "label" in its name as print_label (in 1 function)

    Matched 1 of 1 traceback frame.
    Searched 4 functions in 1 file.
    Left out the signature, from line 2.

    """)
}

test "a line of the signature isn't the error of a traceback that's cut short" with scenarios {
  ticket = """
    The label is blank.
      File "/srv/lib/spool.py", line 2, in send

    Regards,
    Team: Customer Service

    """
  expect_answer(counter, ticket, """
    1. print_label (a.py:1)  score 49
        +49  word "label" in its name as print_label (in 1 function)

    Matched 0 of 1 traceback frame.
    Searched 4 functions in 1 file.
    Left out the signature, from line 4.

    """)
}

test "a quote in a postscript is first when the source is one file" with scenarios {
  source = """
    def print_label(parcel):
        pass
    def weigh(parcel):
        raise ValueError("The scale is not ready")
    """
  ticket = """
    The label is blank.
    Thanks,
    Dana, Parcel Desk
    P.S. It says "The scale is not ready"

    """
  stdout = """
    1. weigh (a.py:3)  score 158
       +125  quoted message "The scale is not ready" (line 4)
        +33  for a quote, to put it above every function without one

    2. print_label (a.py:1)  score 33
        +33  word "label" in its name as print_label (in 1 function)

    Searched 2 functions in 1 file.
    Left out the signature, from line 2.

    """
  files = [("tool/a.py", source), ("tool/b.py", "def label():\n    pass\n")]
  expect_answer_from(files, ticket, stdout, command: "tool/a.py")
}
