# Reviews

The owner has settled every question below, and the bugs are fixed, except that source which rustc quotes may still be taken for the error. That's now one of README.md's limits.

## 2027-01-07, at c07ae6a
Everything here was seen on the built server.

**Tried, and found right:**
- Adding a student: odd seats, bad bodies and queries, strangers, a dismissed assistant, private help, and a repeat with the same `idempotency-key`, also after a kill. In 40 rounds of 19 requests at once, no ticket was in two visits and the minutes added up.
- The wait limit together with adding and a restart, on data saved by a build from before wait limits.
- A second server on the same data, and a journal that was cut short. The server refuses both, and says why.
- 4,750 random error texts and a dozen of the largest, with no panic, and slow/full_lab.py.

I also compared about 70 pairs of real errors from Python, GCC, Java, Node, Go and Rust, and some as a student might paste them. I didn't try a full disk, or setting the clock back.

### Bugs
**1. After a first line like "I get this error:", different mistakes are grouped, and the same one isn't.** Three students send these for one exercise:

    Ann: I get this error:
         a.c: In function ‘main’:
         a.c:4:1: error: ‘x’ undeclared (first use in this function)
    Bo:  I get this error:
         b.c: In function ‘main’:
         b.c:4:11: error: expected ‘;’ before ‘return’
    Cy:  Ann's text, without its first line

- Right: Ann matches Cy, and Bo matches neither. SPEC.md groups "students stuck on the same error", and NOTES.md says that the first error in a text is what's compared.
- Seen: Ann and Bo both get the problem `error: _: In function _:`, which has nothing of either mistake. They share one visit, and one line of the report with that wording. Ann doesn't match Cy.
- It's the same with `Compilation error:` as the first line, and with the output of g++, Node (`error: / _: _`) and `go run` (`error: # command-line-arguments`). With `I get this:`, all of them are right.

**2. Someone whose name has an @ can't be made an assistant.** Sign up with `POST /join` as `tom@uni.example`. The instructor then sends `PUT /assistants/tom@uni.example`.

- Right: 204, and Tom may use an assistant's routes. README.md says that this route appoints an assistant by name, and the account is real: it logs in, and makes a ticket while it's on the class list.
- Seen: 404 `not_found`, and Tom's `GET /queue` is still 403. Writing `%40`, or the account's id, is 404 too. So is `tom@lab`, while `tom.uni` is appointed.

### For the owner to decide
README.md or NOTES.md allows each of these, but they could hurt a user.

1. **Should a program's own output hide its crash?** Two Java programs print `Error: please type a number`, and then one throws `ArithmeticException` and the other `NullPointerException`. The students are grouped under the printed line. Such a line also hides a crash in Node and Go. Only Python's exception goes ahead of it.
2. **Should an error in quotes be stripped whole?** `It says "IndexError: list index out of range"` and `It says "ZeroDivisionError: division by zero"` are grouped, as `It says _`. An error that's just wrapped in quotes or single backticks has an empty problem, and matches nothing.
3. **Are these matches close enough?** GCC's `too few arguments to function` is grouped with `too many arguments to function`. Go's `invalid operation: total / count (mismatched types int and float64)` isn't grouped with the same error about `sum / n`, though SPEC.md says that names are stripped. Nor is `KeyError: 'a'` with `KeyError: '.'`.
4. **Should adding the wrong student be reversible?** Anyone may give any seat, and the queue shows no names. If Cy has moved and her ticket still says B2, adding B2 for Bo can add Cy. She can't withdraw, and nobody can take her out, so she's out of the queue for that visit and shares its minutes.
5. **Should a private student block their seat?** If they're first at a seat that's shared, adding it is 409 `private_ticket`, and the other student there can't be added while the private one waits. This goes with the open question in NOTES.md.
6. **Should the instructor be able to take back a listed name?** A stranger who signs up as `DEE` can make tickets, and the real Dee's sign-up is 409. No route removes the account, so she has to be listed under another name.
7. **Should an assistant be able to add themselves?** One with a waiting ticket can add it to their own visit, and finish with `?minutes=0`, so that nobody in it is charged.

## 2027-01-07, a second review, at fab80b9
The code hasn't changed since the review above, so its bugs and questions are still open. Everything here was seen on the built server, except the clock, which was moved in a test that isn't committed.

**Tried, and found right:**
- Writes that fail, under a limit on file size. They're 507, change nothing, and work again once the limit is lifted. Data that's reached through a link works too.
- Eight stops and kills while 120 students were asking. No accepted ticket was lost.
- 60 rounds of asking, withdrawing, visiting, dismissing an assistant, and closing and opening a lab, all at once. The reports had every ticket and minute.
- One `idempotency-key` across callers, bodies and queries, and after a logout or a dismissal.
- 25 odd names as assistants and on the class list, malformed tickets, a student's 101st ticket, and paging through 205 labs.

I also ran about 160 beginners' mistakes through Python, GCC, g++, Java, Node, Go and Rust, each with two sets of names, and sent the whole output. Nearly all matched themselves. All four bugs below are in which part of a text is compared. In each, the students have the same exercise, and those who share a visit also share a line of the report.

### Bugs
**1. Java errors that give their reason on the second line are all grouped.** Ann sends what Eclipse and VS Code print when a program with a compile error is run. I typed this layout from memory, since neither is installed here.

    Exception in thread "main" java.lang.Error: Unresolved compilation problem:
    	total cannot be resolved to a variable

    	at Sum.main(Sum.java:4)

Bo's second line is `Syntax error, insert ";" to complete BlockStatements`, and Cy's is `Type mismatch: cannot convert from double to int`.

- Right: three visits and three lines. SPEC.md groups "students stuck on the same error", and these have nothing in common.
- Seen: one visit, and the problem `Error: Unresolved compilation problem:`. In a lab that uses those editors, any compile error that's pasted this way would match any other.
- It's the same with real output from `java`, when a static field's value throws. `ExceptionInInitializerError` with `Caused by: java.lang.NumberFormatException: …` is grouped with one that's caused by `ArrayIndexOutOfBoundsException`.

**2. A C program's crash is lost if GCC printed a warning first.** They paste the output of `gcc -Wall a.c && ./a.out`. W is the line `a.c:4:7: warning: unused variable ‘n’ [-Wunused-variable]`.

    Ann: W
         Floating point exception (core dumped)
    Bo:  W
         a.out: a.c:5: main: Assertion `argc > 1' failed.
         Aborted (core dumped)
    Cy:  W
         free(): double free detected in tcache 2
         Aborted (core dumped)
    Dee: Floating point exception (core dumped)

- Right: Ann matches Dee, and Bo and Cy match nobody. NOTES.md says that a warning only counts if the text has no error, and that C's usual layouts are known. `Segmentation fault` after W is handled that way.
- Seen: Ann, Bo and Cy share a visit, with the problem `warning: unused variable _ [- Wunused-variable]`, and Dee is alone. A warning also hides C++'s `terminate called after throwing an instance of 'int'`.

**3. A space at the start of a text makes its second error count instead of its first.** Ann sends these two lines of javac's, with one space before the first. Bo sends just the first, and Cy just the second.

     A.java:3: error: cannot find symbol
    A.java:4: error: incompatible types: possible lossy conversion from double to int

- Right: Ann matches Bo, as she does without the space. NOTES.md says that only the first error in a text is compared.
- Seen: Ann's problem is the lossy conversion. She's grouped with Cy, and Bo is alone. A tab does the same.

**4. Source code that rustc quotes in a warning is taken for the error.** Ann and Bo each have an unused `use std::error::Error;`, so their output starts:

    warning: unused import: `std::error::Error`
     --> a.rs:1:5
      |
    1 | use std::error::Error;
      |     ^^^^^^^^^^^^^^^^^

Ann's goes on with `error[E0308]: mismatched types`, and Bo's with ``error[E0384]: cannot assign twice to immutable variable `x` ``. Cy sends Ann's error alone.

- Right: Ann matches Cy, and Bo matches neither, as happens when the unused import is `std::io::Write`. NOTES.md says that the first error is what's compared.
- Seen: Ann and Bo share a visit, with the problem `error:: Error;`, and Cy is alone. That warning also hides a panic in the output of `cargo run`.

### For the owner to decide
The documents allow each of these, or leave it open, but they could hurt a user.

1. **Should one overdue student be able to take every out-of-turn visit?** Ann asked just before Bo, each has had a minute, and both are still stuck. Newcomers keep arriving, and Ann is overdue again by each out-of-turn visit. Of the next 16 visits, Ann got 8, newcomers 8 and Bo none, though he was overdue throughout. She ended on 9 minutes, and he on 1. Rule 12 holds, but the wait limit doesn't bound his wait.
2. **Which exception of a Python chain should count?** Two students catch a `ValueError` from `int("x")`, and then one's `except` block has a `NameError` and the other's a `TypeError`. They're grouped under the `ValueError` that both had handled.
3. **Are these matches close enough?** `'NoneType' object has no attribute 'total'` is grouped with `'str' object has no attribute 'append'`. So is AddressSanitizer's `heap-buffer-overflow` with its `heap-use-after-free`.
4. **Should setting the clock back reorder the queue?** Ann has waited 20 minutes when it goes back an hour. Bo then asks, and is visited ahead of her. A visit that was 20 minutes old can only be finished with 1 minute at most. NOTES.md only mentions the effect on stretches.
5. **Should a password be changeable?** No route does it, and restarting with a new `INSTRUCTOR_PASSWORD` leaves the old one working and the new one refused. A second instructor can be added under a new name, but can't dismiss the first (403 `outranked`). So a leaked instructor's password works for good.
6. **Should `/healthz` fail when nothing can be saved?** I swapped the data folder for a copy while the server ran, as a careless restore would. The next ticket was 201, and was gone after a restart. In another run, every ticket after that first one was 503 for the 70 seconds that I watched, while `/healthz` stayed 200.
