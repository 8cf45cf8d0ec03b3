# Notes
README.md says what the usual order, a stretch, overdue and out of turn mean.

## Rules that must always hold
1. If I ask for private help, I either get a private ticket or am told that my request was refused. With one, I'm never put in a group, and nobody is added to my visit.
2. The next visit is for the first in the usual order. But if anyone is overdue, and the lab's last visit wasn't out of turn, it's for the overdue student who has waited longest.
3. When a visit starts, I'm only grouped with a student whose problem matches mine, and I'm not left out of their group while it has room. After that, its assistant or an instructor may add me, whatever my problem is.
4. If I'm still stuck after a visit, I'm back in the queue with my original waiting time.
5. The minutes that a group's members are charged add up exactly to the visit's length, and I'm only charged for my own visits.
6. I have one place in the queue at most, and two assistants are never sent to me at once. Once I'm added to a visit, no other assistant is sent to me until it has finished.
7. No other student can see my ticket, answer for me or take me out of the queue.
8. My ticket stays as I sent it, and once I'm unstuck or have withdrawn, it's never reopened.
9. The report counts each ticket once, and its lines add up to its total minutes.
10. Color codes never change who I'm grouped with.
11. While there's a class list, nobody who's off it can make a ticket.
12. While I'm overdue, two visits never start in a row without one of them being for me, or for an overdue student who has waited at least as long.
13. Two visits in a row never go out of turn, and with no limit none does.
14. Adding someone never changes whom a visit is for, when it started, or whether it's out of turn.
15. A refused request changes nothing.
16. Spaces or tabs at the start of my text never change who I'm grouped with.
17. Within README.md's limits, a compiler's warning never hides the known error or crash that follows it.
18. Any student who can log in can be made an assistant, and dismissed, under that name.

## Other rules

### Finding the error
- One message in a text is compared, and just its first 100 words and marks. It's the first of these that the text has:
  1. A known error outside double quotes or backticks. An error is known by a label such as `error:` or `TypeError:`, or by the usual layouts of Python, Go, Rust, C, C++ and the linker. C's and C++'s known crashes are a segmentation fault, a floating point exception, a failed assertion, a double free and `terminate called`. Under Eclipse's `Unresolved compilation problem:` or `problems:`, the error is the first line below.
  2. A known error inside them. The quotes may be curly, span lines, or be inside one other pair. What a warning or its source code quotes doesn't count.
  3. A line that ends in `error:`, in any case, with the line below it. Unless it has a location first, as GHC's does, it gives way to a warning or a GHC error below it.
  4. After a warning, any other crash that the shell reports with `Aborted` or `core dumped`. It's compared without the compiler's output.
  5. A warning.
  6. The whole text.
- Of several errors, or several warnings, the first counts, with these exceptions:
  - A Python traceback's exception goes ahead of anything that's printed before it.
  - A line that's underlined, or indented by a tab or by more than one space, may be source code, so an error on another line goes ahead of it. If it's both, a warning does too. The first line's indent is ignored.
  - If the error begins a chain of exceptions, the last one printed counts. They're chained by Java's `Caused by:`, Node's `[cause]:` or the sentence that Python puts between tracebacks, and any other error ends the chain. Java's `Suppressed:` exceptions and their causes aren't part of it.

### Comparing problems
- A terminal code is the escape character, `[`, any digits and semicolons, and one letter. It's left out of both the exercise and the error when problems are compared. The ticket keeps both as they were sent, and their limits count the codes. So an error that has nothing else is accepted, and matches nothing.
- Quoted text, numbers, paths and words that look like code are stripped from the message. Quoted punctuation such as `';'` is kept, unless it's the code that follows GCC's "expected … before". A plain name without quotes is only recognized in the usual phrases of Java, JavaScript and Go, which src/gist.stet lists. One in a student's own sentence stays.
- If GCC's "expected … before" lists several choices, with `';'` among them and not `')'`, it counts as `expected ';'`.
- An exception class that a student wrote is kept if it's just letters, so students who call theirs different things may not be grouped.
- Two problems are alike enough to match if at least 70% of their remaining words are shared. An error with no words left matches nothing. Case is ignored, in the exercise too.
- A ticket keeps the problem that it was saved with, even if a later version would strip its error differently.

### Tickets and turns
- Everyone starts each lab at 0 minutes, and a student's minutes count across all of their tickets in it. A new ticket starts a new waiting time. Of two who have waited as long, the earlier ticket goes first.
- A waiting student can't say that they're unstuck, or switch to private help or back. They can only withdraw, which the report counts as withdrawn.
- After a visit, a student is out of the queue, and can't open another ticket, until they answer or withdraw. They can do neither during the visit.
- A stretch begins when a ticket is made or its student says that they're still stuck. It ends when their visit starts, they're added to one, they withdraw or the lab closes. If the machine's clock is set back, stretches get shorter, but never below 0, and for up to a minute the queue's `overdue` and `next` may lag behind what a visit would do.
- A lab has no wait limit unless it's given one. A limit is a whole number, so `5.0` counts as 5, but `5e0` is refused. A change applies at once, also to those who are already waiting.
- A visit is out of turn even if the first in the usual order is in its group. The lab's "last visit" is the last to start, whoever made it and whether or not it has finished, and adding a student isn't a visit. That survives a restart or a change of limit, and each lab starts afresh.

### Visits
- A visit lists the student whom it's for, then the rest of its original members in the usual order, and then those who were added, in the order of adding. The original members each match the first, and needn't match each other. Those who were added needn't match even in their exercise.
- Only its assistant or an instructor may finish a visit or add to it, and another assistant gets 403 `not_your_visit`. With no lab open, either request is 409 `no_open_lab`, and otherwise an earlier lab's visit is 404.
- Seats are compared without case, spaces at either end, or how an accent was typed. If several students are waiting at one, the first in the usual order is added. If that student asked for private help, the request is refused, and doesn't pass to the next.
- Adding's other 409s come in this order: `visit_finished`, `visit_full` at six members, `nobody_waiting`, and then `private_visit` if the visit's student asked for private help, or `private_ticket` if the one at the seat did.
- An assistant who has asked for help may be sent to their own ticket or add it to their visit, and may finish that visit with 0 minutes.
- A visit's length is rounded up to whole minutes, and is at least 1. Whoever finishes it may give a shorter length, down to 0, but not a longer one.
- All members share the whole length equally, however late they were added. The odd minutes go first to the original members, by the usual order when the visit began, so the student who's listed first may not get one. Then they go to those who were added, in the order of adding. A student's share thus hints at how large their group was, and at who had had less help or was added later, but their ticket shows nothing else about the others.

### Labs and the report
- One lab runs at a time, so each room needs its own server. It can't close while a visit is under way. Its open tickets end with it, and can't be answered or withdrawn afterward.
- The report files each ticket under the oldest problem of that lab which it matches, whichever visit it joins. It counts private tickets too, and names no student.
- The report's `out_of_turn_visits` counts finished visits. A line's `longest_wait_seconds` is worked out as the lab's is, from that line's tickets. The lab's is 0 with no tickets.
- A lab that was saved before there were wait limits has a `longest_wait_seconds` of null for good, on every line too. If it's still open, it can be given a limit, and the stretches that were under way count from `waiting_since`.
- Accounts and past labs are kept for good.

### The class list
- The list lasts across labs, and only decides who may make a new ticket. Someone who's taken off it keeps an open ticket, and may answer or withdraw it. For a valid ticket, `not_on_class_list` comes ahead of the refusals for no open lab or an open ticket.
- A repeated name counts once, where it first appears. A list that's still too long, or has a name that nobody could sign up with, is refused whole.

### Requests
- An option that a route doesn't take is 400, with a message that names it, in these places:
  - The query of `POST /tickets`, `POST /labs`, `PUT /labs/:id/wait-limit`, `PUT` or `DELETE /class`, adding to a visit, or finishing one, which takes only `minutes`. An answer's query refuses just `private`, and any other unknown query parameter is ignored.
  - The JSON body of a ticket, an answer, a lab, a wait limit, a class list or a request to add.
  - The body of `DELETE /class` or of finishing a visit, which has to be empty or `{}`.
- A seat or an exercise has up to 60 characters, a lab's title 100, an error text 10,000 bytes, and the body of `PUT /class` 512 KiB. A lab takes 100 tickets from a student, and 5,000 in all.
