# Notes

## Open questions
None.

## Rules that must always hold
1. If I ask for private help, I either get a private ticket or am told that my request was refused. With one, I'm never put in a group, and nobody is added to my visit.
2. The next visit is for the first in the *usual order*: whoever has had the least help, and among those, whoever has waited longest. But if anyone is overdue, and the lab's last visit wasn't out of turn, it's for the overdue student who has waited longest.
3. When a visit starts, I'm only grouped with a student whose problem matches mine, and I'm not left out of their group while it has room. After that, its assistant or an instructor may add me, whatever my problem is.
4. If I'm still stuck after a visit, I'm back in the queue with my original waiting time.
5. The minutes that a group's members are charged add up exactly to the visit's length, and I'm only charged for my own visits.
6. I have one place in the queue at most, and two assistants are never sent to me at once. Once I'm added to a visit, no other assistant is sent to me until it has finished.
7. No other student can see my ticket, answer for me or take me out of the queue.
8. My ticket stays as I sent it, and once I'm unstuck or have withdrawn, it's never reopened.
9. The report counts each ticket once, and its lines add up to its total minutes.
10. Color codes never change who I'm grouped with.
11. While there's a class list, nobody who's off it can make a ticket.
12. While I'm overdue, two visits never start in a row without one of them being for me, or for an overdue student who has waited at least as long.
13. Two visits in a row never go out of turn, and with no limit none does.
14. Adding someone never changes whom a visit is for, when it started, or whether it's out of turn.
15. A refused request changes nothing.
16. Spaces or tabs at the start of my text never change who I'm grouped with.
17. Within README.md's limits, a compiler's warning never hides the known error or crash that follows it.
18. Any student who can log in can be made an assistant, and dismissed, under that name.

## Other rules
- A terminal code is left out of the exercise as well as the error when problems are compared. The ticket keeps both as they were sent, and their limits count the codes. So an error that has nothing else is accepted, and matches nothing.
- A ticket keeps the problem that it was saved with, even if a later version would strip its error differently.
- Only the first error in a text is compared, or the first warning if it has no error. A Python traceback's exception goes ahead of anything that's printed before it. An error is known by a label such as `error:` or `TypeError:`, or by the usual layouts of Python, Go, Rust, C, C++ and the linker. Any other text is compared whole. In each case, just its first 100 words and marks count.
- C's and C++'s known crashes are a segmentation fault, a floating point exception, a failed assertion, a double free and `terminate called`. After a warning, any other crash that the shell reports, with `Aborted` or `core dumped`, is compared without the compiler's output.
- If the first error begins a chain of exceptions, the last one printed counts. They're chained by Java's `Caused by:`, Node's `[cause]:` or the sentence that Python puts between tracebacks, and any other error ends the chain. Java's `Suppressed:` exceptions and their causes aren't part of it.
- Under Eclipse's `Unresolved compilation problem:` or `problems:`, the error is the first line below.
- A line that ends in `error:`, in any case, only counts if the rest of the text has no known error, and is then read with the line below it. Unless it has a location first, as GHC's does, it also gives way to a warning or a GHC error below it.
- A line that's underlined, or indented by more than one space, may be source code, so an error on another line goes ahead of it. If it's both, a warning does too. The first line's indent is ignored.
- If a text has no known error outside double quotes or backticks, one inside them counts, ahead of a warning or a line that ends in `error:`. The quotes may be curly, span lines, or be inside one other pair. What a warning or its source code quotes doesn't count.
- Other quoted text, numbers, paths and words that look like code are stripped. Quoted punctuation such as `';'` is kept, unless it's the code that follows GCC's "expected … before". A plain name without quotes is only recognized in the usual phrases of Java, JavaScript and Go, which src/gist.stet lists. One in a student's own sentence stays.
- If GCC's "expected … before" lists several choices, with `';'` among them and not `')'`, it counts as `expected ';'`.
- An exception class that a student wrote is kept if it's just letters, so students who call theirs different things may not be grouped.
- Two problems match if they're in the same exercise, and at least 70% of their remaining words are shared. An error with no words left matches nothing. Case is ignored, in the exercise too.
- A group has up to six members. The student whom the visit is for is listed first, and the rest of its original members follow in the usual order. They each match that student, and needn't match each other. Those who are added come last, in the order of adding.
- Whoever may finish a visit may add the student who's waiting at a seat. Their problem and exercise needn't match, and their ticket keeps its line of the report. Adding isn't a new visit, and doesn't affect whether the next one may go out of turn.
- Seats are compared without case, spaces at either end, or how an accent was typed. If several students are waiting at one, it's the first in the usual order. If that student asked for private help, the request is refused, and doesn't pass to the next. They can't agree to share a visit, except by withdrawing and asking again.
- Adding takes only `seat`, in the body. Its 409s come in this order: `visit_finished`, `visit_full`, `nobody_waiting`, and then `private_visit` if the visit's student asked for private help, or `private_ticket` if the one at the seat did.
- Only the open lab's visits can be finished or added to. An earlier lab's is 404, and with no lab open, either request is 409 `no_open_lab`.
- A *stretch* is one unbroken time in the queue. It begins when a ticket is made or its student says that they're still stuck, and ends when their visit starts, they're added to one, they withdraw or the lab closes. A waiting student is *overdue* once their present stretch has lasted at least the lab's wait limit.
- Who has "waited longest" always goes by `waiting_since`, and not by the present stretch. A tie goes to the earlier ticket.
- A visit is *out of turn* if the student it's for wasn't first in the usual order, even if the one who was is in its group. The lab's "last visit" is the last to start, whoever made it and whether or not it has finished. That survives a restart or a change of limit, and each lab starts afresh.
- Stretches go by the machine's clock. If that's set back they get shorter, but never below 0, and for up to a minute the queue's `overdue` and `next` may lag behind what a visit would do.
- A wait limit is a whole number of seconds from 1 to 86,400, or null for none, which is the default. `5.0` counts as 5, and `5e0` is refused. A change applies at once, also to those who are already waiting.
- `POST /labs` and `PUT /labs/:id/wait-limit` take no query parameter.
- An assistant who has asked for help may be sent to their own ticket or add it to their visit, and may finish that visit with 0 minutes.
- A visit's length is rounded up to whole minutes, and is at least 1. Whoever finishes it may give a shorter length, down to 0, but not a longer one.
- `POST /tickets` takes no query parameter, and an answer refuses `private`. Finishing a visit takes only `minutes`, in the query, and a body that's empty or `{}`. Any other option there is 400, with a message that names it, and changes nothing.
- A route that isn't said here to refuse unknown query parameters ignores them.
- However late a member was added, they share the whole visit's length equally with the rest. Minutes that don't divide evenly go first to the original members, by the usual order when the visit began, so the student who's listed first may not get one. Then they go to those who were added, in the order of adding.
- A student may work out how large their group was, since their ticket shows their share of the minutes, and an odd minute hints at who had had less help or was added later. It shows nothing else about the others.
- Everyone starts each lab at 0 minutes, and a student's minutes count across all of their tickets in it. A new ticket starts a new waiting time.
- Someone who's still stuck after a one-to-one visit keeps their waiting time too.
- A waiting student can't say that they're unstuck, or switch to private help. They can only withdraw, which the report counts as withdrawn.
- After a visit, a student is out of the queue, and can't open another ticket, until they answer or withdraw. They can do neither during the visit.
- One lab runs at a time, so each room needs its own server.
- An instructor may finish anyone's visit, and a lab can't close while one is under way. Its open tickets end with it, and can't be answered afterward.
- The report files each ticket under the oldest problem of that lab which it matches. It counts private tickets too, and names no student.
- The report's lines go by most minutes, then by most students, and then by which problem came up first.
- The report's `out_of_turn_visits` counts finished visits. Its `longest_wait_seconds`, for the lab and for each line, is the longest stretch of any of their tickets, ended or still going, rounded down. It's 0 with no tickets.
- A lab that was saved before there were wait limits has a `longest_wait_seconds` of null for good, on every line too. If it's still open, it can be given a limit, and the stretches that were under way count from `waiting_since`.
- A seat or an exercise has up to 60 characters, a lab's title 100, and an error text 10,000 bytes. A lab takes 100 tickets from a student, and 5,000 in all.
- Anyone may sign up, and with no class list, anyone may ask for help. Only an instructor reads, replaces or removes the list, and it lasts across labs.
- A class list has up to 1,000 different names, which needn't have accounts yet. They're compared as they are at login, and a repeat counts once, where it first appears. A longer list, or one with a name that nobody could sign up with, is refused whole.
- `PUT /class` takes no query parameter, and a body of up to 512 KiB. `DELETE /class` takes neither, apart from `{}`.
- Even an empty class list counts, and it applies to staff too. A valid ticket from someone who's off it gets 403 `not_on_class_list`, ahead of the refusals for no open lab or an open ticket.
- The class list only decides who may make a new ticket. Someone who's taken off it keeps an open ticket, and may answer or withdraw it.
- Accounts and past labs are kept for good.
