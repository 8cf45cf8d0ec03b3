# Reviews

## 2027-01-07, at c07ae6a
Everything here was seen on the built server.

**Tried, and found right:**
- Adding a student: odd seats, bad bodies and queries, strangers, a dismissed assistant, private help, and a repeat with the same `idempotency-key`, also after a kill. In 40 rounds of 19 requests at once, no ticket was in two visits and the minutes added up.
- The wait limit together with adding and a restart, on data saved by a build from before wait limits.
- A second server on the same data, and a journal that was cut short. The server refuses both, and says why.
- 4,750 random error texts and a dozen of the largest, with no panic, and slow/full_lab.py.

I also compared about 70 pairs of real errors from Python, GCC, Java, Node, Go and Rust, and some as a student might paste them. I didn't try a full disk, or setting the clock back.

### Bugs
**1. After a first line like "I get this error:", different mistakes are grouped, and the same one isn't.** Three students send these for one exercise:

    Ann: I get this error:
         a.c: In function ‘main’:
         a.c:4:1: error: ‘x’ undeclared (first use in this function)
    Bo:  I get this error:
         b.c: In function ‘main’:
         b.c:4:11: error: expected ‘;’ before ‘return’
    Cy:  Ann's text, without its first line

- Right: Ann matches Cy, and Bo matches neither. SPEC.md groups "students stuck on the same error", and NOTES.md says that the first error in a text is what's compared.
- Seen: Ann and Bo both get the problem `error: _: In function _:`, which has nothing of either mistake. They share one visit, and one line of the report with that wording. Ann doesn't match Cy.
- It's the same with `Compilation error:` as the first line, and with the output of g++, Node (`error: / _: _`) and `go run` (`error: # command-line-arguments`). With `I get this:`, all of them are right.

**2. Someone whose name has an @ can't be made an assistant.** Sign up with `POST /join` as `tom@uni.example`. The instructor then sends `PUT /assistants/tom@uni.example`.

- Right: 204, and Tom may use an assistant's routes. README.md says that this route appoints an assistant by name, and the account is real: it logs in, and makes a ticket while it's on the class list.
- Seen: 404 `not_found`, and Tom's `GET /queue` is still 403. Writing `%40`, or the account's id, is 404 too. So is `tom@lab`, while `tom.uni` is appointed.

### For the owner to decide
README.md or NOTES.md allows each of these, but they could hurt a user.

1. **Should a program's own output hide its crash?** Two Java programs print `Error: please type a number`, and then one throws `ArithmeticException` and the other `NullPointerException`. The students are grouped under the printed line. Such a line also hides a crash in Node and Go. Only Python's exception goes ahead of it.
2. **Should an error in quotes be stripped whole?** `It says "IndexError: list index out of range"` and `It says "ZeroDivisionError: division by zero"` are grouped, as `It says _`. An error that's just wrapped in quotes or single backticks has an empty problem, and matches nothing.
3. **Are these matches close enough?** GCC's `too few arguments to function` is grouped with `too many arguments to function`. Go's `invalid operation: total / count (mismatched types int and float64)` isn't grouped with the same error about `sum / n`, though SPEC.md says that names are stripped. Nor is `KeyError: 'a'` with `KeyError: '.'`.
4. **Should adding the wrong student be reversible?** Anyone may give any seat, and the queue shows no names. If Cy has moved and her ticket still says B2, adding B2 for Bo can add Cy. She can't withdraw, and nobody can take her out, so she's out of the queue for that visit and shares its minutes.
5. **Should a private student block their seat?** If they're first at a seat that's shared, adding it is 409 `private_ticket`, and the other student there can't be added while the private one waits. This goes with the open question in NOTES.md.
6. **Should the instructor be able to take back a listed name?** A stranger who signs up as `DEE` can make tickets, and the real Dee's sign-up is 409. No route removes the account, so she has to be listed under another name.
7. **Should an assistant be able to add themselves?** One with a waiting ticket can add it to their own visit, and finish with `?minutes=0`, so that nobody in it is charged.
