# Notes

## Open questions
None.

## Rules that must always hold
1. A device that properly refuses an invalid request is never blamed.
2. A refused command never changes the expected state.
3. A variable that's declared to change on its own is never held to its previous reading.
4. A device that keeps its promises is never blamed, however slowly it travels, however late its
   events are, and whichever replies are late, overdue or lost. Nor is a variable ever blamed on the
   strength of a reply that may be late.
5. The contradiction that's reported is the first that can be shown from the session, and no session
   that has one passes. That includes a session that no travel can explain, and a reply that may be
   late never hides a contradiction that stands without it.
6. Behavior is listed as never exercised exactly when no checked message showed it.
7. A file that can't be understood never gets a device passed or blamed. That includes a description
   with stray text or an unknown name, other than those that README.md says are passed over, and a
   file whose clashing encodings would read differently.
8. A session in which the device sent nothing never passes.
9. A SOAP envelope around a message never changes the answer.

## Other rules
These are the ones that neither SPEC.md nor README.md gives.

### Files
- A file is unreadable if it's nested over 100 deep, uses entities of its own, or isn't in UTF-8,
  US-ASCII, ISO-8859-1 or Windows-1252.
- ISO-8859-1 and Windows-1252 clash with each other. US-ASCII clashes with nothing, and nor does a
  declaration that gives no encoding.
- An encoding that's declared with white space around its `=` can clash, but is otherwise ignored.
- A description that can't be read stops the run before any session is checked.
- A name that a description has in that place is read in any namespace. The UPnP names that are
  passed over needn't be where UPnP puts them. An undeclared prefix counts as another namespace.
- A description's unknown names are reported ahead of its other mistakes, and its stray text after
  them. Text in an effect list, and anything in a `<stop>`, is reported with its action's mistakes.
  A no-break space counts as text.
- An attribute's line is the one on which its element begins.
- A session's device is looked for before its messages are read, so that's what is reported if both
  are wrong.
- A session is unreadable if it has an unknown kind of message, or one that can't be read, even an
  overdue reply.
- An envelope may be inside another. An advertised `Envelope` is still taken for a SOAP envelope if
  it holds a `<Body>` that can't be its value or its argument (rule 9). Inside a `<property>`, any
  name is a variable's.

### Requests and values
- A request is judged by its name and arguments alone, so SOAP headers are ignored.
- A device may refuse a valid request for a reason of its own, such as a wind lock.
- "Allowed steps" are the `<step>` of a range, counted from its minimum, and not an order in which
  commands have to come.
- A device may accept or refuse a request whose arguments are out of order or oddly spelled, such as
  `+5`, `05`, `2e1`, `True`, a `fixed.14.4` with zeros past its fourth place, or a value with white
  space around it.
- Numbers are compared exactly, as decimals, once an r4 or r8 is rounded to its precision. Such a
  float is also on a step if a step rounds to it, and a device may then accept or refuse it. `int`
  has the range of i8.
- Strings are compared without the white space at either end, and case matters. A `char` that's only
  white space is a space.
- Dates, times, URIs, UUIDs and binary values aren't tracked, and refusing one is never blamed. If
  one has an `<allowedValueList>`, it has to be spelled as it is there.

### The expected state
- Nothing is assumed about a variable when a session starts, not even its `<defaultValue>`.
- The bench sends one request at a time, and the device is done with one before it starts on the
  next. So no reply comes after a later one or a `<quiet/>`.
- A reply that's taken for the latest request's ends every request's wait, even if it may be late.
- An action changes a variable, or its goal, at most once, by the time of its reply. An accepted one
  has had all of its effects. An unanswered request that's invalid changes nothing.
- Two inputs, or two outputs, that share a variable only borrow its type and range, and so does an
  input whose variable has an `<effect>`.
- Each variable is followed alone, so only the events of one variable have to keep their order.
- An event has no deadline, and its `seq` is ignored.
- An event that comes before a reply is judged knowing that reply. So if it announces a command
  that's then refused, the event is the contradiction.
- Until a variable's first event, a `<quiet/>` expects the value that it had when the session began.
  An event is called missing if nothing that this value could be is still possible.
- A command to a travelling variable takes hold between its request and its reply, and the earlier
  travel goes on until then. An unanswered one may or may not have. A refused one, even a stop,
  leaves the travel as it was.
- A travelling variable's output is read at some moment between the request and the reply, so an
  event between those may be from before or after it. If the two can't both be true, the reply is
  the contradiction.

### Reports
- If a message is wrong about several variables, only the one that would be reported decides whether
  its contradiction stands without the replies that may be late.
- A reply that's taken as lost still counts among the later messages.
- A refused command that may leave any value, such as MoveBy, is never a wrong value's likely cause.
- If no command to a travelling variable was accepted, refused ones count from the session's start.
- The values that a travelling variable should have are those that a wrong output could have given,
  those where it could be by the time of a wrong event, or those where it could rest at a
  `<quiet/>`.

### Exercised behavior
- A refused or unanswered request exercises nothing, and a stop exercises no value.
- Each reply that may be late counts as the latest request's, unless it was taken as lost.
- An argument that only borrows a variable's type and range exercises none of its values, unless
  it's an `A_ARG_TYPE_…` variable.
- Travel up or down is only exercised within one session. If an event has several values of the
  variable, each counts as an event of its own.
